import ./keys
import ./views/glyph { Inscription }
import ./views/play { Play }

view Page() {
  <main on.keydown={keys.press(event)}>
    <header>
      <h1 aria-label="Read as the Ox Plows">
        <Inscription text="READ AS THE"/>
        <span class="return"><Inscription text="OX PLOWS" direction={:mirrored}/></span>
      </h1>
    </header>
    <Play/>
  </main>
}
