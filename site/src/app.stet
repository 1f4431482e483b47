import icons { Icon }
import widgets/dialog
import widgets/tabs
import widgets/tooltips
import ./bookmark
import ./game
import ./keys
import ./my_letters
import ./progress
import ./views/glyph { Inscription }
import ./views/own_text { OwnText }
import ./views/play { Play }
import ./views/report { Report }

// Saved progress changes only when a tablet is finished, or the player starts over.
claim never uses Storage.set except [
  progress.add,
  progress.erase,
  bookmark.keep_draft,
  bookmark.keep_unread,
  my_letters.keep,
]

claim never uses progress.add except [game.turn, game.answer]
claim never uses progress.erase except [game.start_over]

// Neither progress nor the player's own text is thrown away without a yes.
claim before game.start_over() { dialog.confirm returned true }
claim before game.drop_own_text() { dialog.confirm returned true }

table Screen | label: Str {
  tablet     | "Tablet"
  progress   | "Progress"
}

var screen = Screen.tablet
var is_pasting = false

fn show(chosen: Screen) {
  game.pause()
  @screen = chosen
}

fn start_pasting() {
  game.pause()
  @is_pasting = true
}

fn finish_pasting() {
  @is_pasting = false
  @screen = :tablet
  Window.focus("plow")
}

view Page() {
  <main on.keydown={if @screen == :tablet { keys.press(event) }}>
    <header>
      <h1 aria-label="Read as the Ox Plows">
        <Inscription text="READ AS THE"/>
        <span class="return"><Inscription text="OX PLOWS" direction={:mirrored}/></span>
      </h1>
      <tabs.Tabs
        id="screens"
        class="screens"
        aria-label="Screens"
        items={Screen.all}
        selected={@screen}
        on.select={show(value)}
      >
        view label(tab) { {tab.label} }
      </tabs.Tabs>
      <button aria-label="Your own text" on.click={start_pasting()}>
        <Icon name={icons.clipboard_paste}/><span class="wide-only">"Your own text"</span>
      </button>
    </header>
    if progress.is_starting_afresh {
      <p class="alert warning" role="alert">
        "Your saved progress couldn't be read, so you're starting afresh."
      </p>
    }
    <tabs.Panel id="screens">
      match @screen {
        :tablet => <Play/>
        :progress => <Report on.play={show(:tablet)}/>
      }
    </tabs.Panel>
    <tooltips.Tooltips/>
    <dialog.ConfirmDialog/>
    if @is_pasting {
      <OwnText on.close={@is_pasting = false} on.carve={finish_pasting()}/>
    }
  </main>
}
