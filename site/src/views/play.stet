import widgets/shortcuts
import ../game
import ../keys
import ./field { Field }
import ./signpost { Signpost }

pub view Play() {
  <div class="play">
    <Field>
      if game.current.phase is :ready | :paused { <Signpost/> }
    </Field>
    <aside>
      if game.current.phase != :finished { <Guide/> }
    </aside>
  </div>
}

view Guide() {
  live line = game.current.line()
  live direction = game.current.tablet.direction(@line)

  <header>
    <hgroup role="status">
      <h2>"Line {@line + 1} of {game.current.tablet.lines.size}"</h2>
      <p class="bearing {@direction.name}">
        "{@direction.label}, from the {if @direction == :forward { "left" } else { "right" }}"
      </p>
    </hgroup>
    <button disabled={game.current.phase is not :reading(_)} on.click={game.pause()}>
      "Pause"
    </button>
  </header>
  <details class="wide-only">
    <summary>"Play by keyboard"</summary>
    <shortcuts.Sheet commands={keys.commands}/>
    <p class="muted">"Space or Enter taps the letter that you're on."</p>
  </details>
}
