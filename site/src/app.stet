import icons { Icon }
import ./game
import ./keys
import ./views/glyph { Inscription }
import ./views/own_text { OwnText }
import ./views/play { Play }

var is_pasting = false

fn start_pasting() {
  game.pause()
  @is_pasting = true
}

fn finish_pasting() {
  @is_pasting = false
  Window.focus("plow")
}

view Page() {
  <main on.keydown={keys.press(event)}>
    <header>
      <h1 aria-label="Read as the Ox Plows">
        <Inscription text="READ AS THE"/>
        <span class="return"><Inscription text="OX PLOWS" direction={:mirrored}/></span>
      </h1>
      <button on.click={start_pasting()}>
        <Icon name={icons.clipboard_paste}/>"Your own text"
      </button>
    </header>
    <Play/>
    if @is_pasting {
      <OwnText on.close={@is_pasting = false} on.carve={finish_pasting()}/>
    }
  </main>
}
