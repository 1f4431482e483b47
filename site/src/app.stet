import ./game
import ./views/field { Field }
import ./views/glyph { Inscription }
import ./views/signpost { Signpost }

view Page() {
  <main>
    <header>
      <h1 aria-label="Read as the Ox Plows">
        <Inscription text="READ AS THE"/>
        <span class="return"><Inscription text="OX PLOWS" direction={:mirrored}/></span>
      </h1>
    </header>
    <Field>
      if game.current.phase == :ready { <Signpost/> }
    </Field>
  </main>
}
