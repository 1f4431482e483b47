// The dialog for pasting a text, which shows exactly what would be carved.
import widgets/dialog
import ../bookmark
import ../game
import ../rules/accept { Accepted, accept, to_text }

const most_named = 16

// The draft outlasts the dialog, so a stray click outside it loses nothing.
var draft = bookmark.draft
live accepted = accept(@draft)

// The box is emptied for the next text, so this is the way back to one that was typed there.
var last_carved = ""

task keep_draft {
  restart on @draft

  bookmark.keep_draft(@draft)
}

fn carve_draft() -> Bool {
  // All of the accepted text is on the new tablet, or waiting for a later one.
  claim if result {
    game.own_text.signs == accept(old @draft).signs
      and game.own_text.signs.starts_with(game.current.tablet.lines.flatten())
  }

  // No text is carved again with the next, and one that's refused is left to be mended.
  claim if result { @draft.is_empty() } else { @draft == old @draft }

  if not game.use_own_text(@accepted.signs) { return false }
  @last_carved = @draft
  @draft = ""
  true
}

pub view OwnText(on.close, on.carve) {
  var is_refused = false

  fn carve() {
    if carve_draft() { on.carve() } else { @is_refused = true }
  }

  fn bring_back() {
    @draft = @last_carved
    Window.focus("draft")
  }

  <dialog.Dialog aria-label="Carve your own text" on.close={on.close()}>
    <form on.submit={carve()}>
      <h2>"Carve your own text"</h2>
      <label>
        "Text to carve"
        <textarea
          id="draft"
          autofocus
          placeholder="Paste a sentence, a poem or a chapter."
          value={edit @draft}
          on.input={@is_refused = false}
        ></textarea>
      </label>
      if @draft.is_empty() and not @last_carved.is_empty() {
        <button type="button" class="link" on.click={bring_back()}>
          "Bring back the last text"
        </button>
      }
      <Preview accepted={@accepted}/>
      if @is_refused {
        <p class="alert danger" role="alert">
          "The first tablet would have nothing to find. Add a few words, so that a forward line "
          "and a return line each have a letter that can be flipped, such as E, N, R or S."
        </p>
      }
      <footer>
        <button type="button" on.click={on.close()}>"Cancel"</button>
        <button class="primary" disabled={@accepted.signs.is_empty()}>"Carve it"</button>
      </footer>
    </form>
  </dialog.Dialog>
}

view Preview(accepted: Accepted) {
  live unnamed = accepted.left_out.size - most_named

  if not accepted.signs.is_empty() {
    <div>
      <small class="muted">"This is what will be carved, on as many tablets as it takes."</small>
      <p class="accepted stone" tabindex="0">{to_text(accepted.signs)}</p>
    </div>
  }
  if not accepted.left_out.is_empty() {
    <p class="left-out warning" role="status">
      "The alphabet has no sign for these, so they're left out: "
      {accepted.left_out.first_items(most_named).join(" ")}
      if @unnamed > 0 { " and {@unnamed} more" }
    </p>
  }
}
