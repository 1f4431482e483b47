import widgets/shortcuts
import ../game
import ../keys
import ./field { Field }
import ./figures { SpeedBar, SpeedBars }
import ./question { QuestionCard }
import ./result { Result }
import ./signpost { Signpost }

pub view Play() {
  <div class="play">
    <Field>
      if game.current.phase is :ready | :paused { <Signpost/> }
      if game.current.question() is some(question) {
        // Each question gets new buttons, since the page drops the rest of a double press that
        // lands on a new control.
        <QuestionCard key={game.current.answers.size} question={question}/>
      }
    </Field>
    <aside>
      match game.current.phase {
        :finished => <Result/>
        :asking => <p class="muted">
          "The questions aren't timed. A direction's speed counts only if you know its words."
        </p>
        else => <Guide/>
      }
    </aside>
  </div>
}

view Guide() {
  live line = game.current.line()
  live direction = game.current.tablet.direction(@line)

  <header>
    <hgroup role="status">
      <h2>"Line {@line + 1} of {game.current.tablet.lines.size}"</h2>
      <p class="bearing {@direction.name}">
        "{@direction.label}, from the {if @direction == :forward { "left" } else { "right" }}"
      </p>
    </hgroup>
    <button disabled={game.current.phase is not :reading(_)} on.click={game.pause()}>
      "Pause"
    </button>
  </header>
  if @line > 0 {
    <LineSpeeds/>
  } else {
    <p class="muted">
      "Early Greek masons often carved " <i>"boustrophedon"</i> ", “as the ox turns”. "
      "One line runs out, and the next comes back with its letters mirrored."
    </p>
    <p class="muted">
      "The rongorongo carvers of Easter Island went further, "
      "and stood every second line on its head."
    </p>
  }
  <details>
    <summary>"Play by keyboard"</summary>
    <shortcuts.Sheet commands={keys.commands}/>
    <p class="muted">"Space or Enter taps the letter that you're on."</p>
    <p class="muted">"In the questions, 1 to 4 choose, and 0 is “I don't know”."</p>
  </details>
}

view LineSpeeds() {
  live tallies = game.current.tallies()
  live bars = List.filled_by(@tallies.size, line => {
    direction = game.current.tablet.direction(line)
    arrow = if direction == :forward { "→" } else { "←" }
    SpeedBar { label: "Line {line + 1} {arrow}", direction, speed: @tallies[line].speed() }
  })

  <SpeedBars name="line-speeds" bars={@bars}/>
}
