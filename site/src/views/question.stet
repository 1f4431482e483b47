// The card that asks what the tablet said, once the stone is covered.
import ../game
import ../rules/accept { to_text }
import ../rules/questions { Place, Question }

pub view QuestionCard(question: Question) {
  task keep_in_view { Window.scroll_into_view("question") }

  <section id="question" class="placard question">
    <p class="kicker">
      "Question {game.current.answers.size + 1} of {game.current.questions.size}"
    </p>
    // The focus isn't on a choice, so an Enter that was meant for the ox answers nothing.
    <h2 tabindex="-1" autofocus>"Which of these words was on the tablet?"</h2>
    <div class="choices">
      for place, word in question.choices key place {
        <Choice label={to_text(word)} place={Place(place)}/>
      }
    </div>
    <Choice label="I don't know" place={none}/>
  </section>
}

view Choice(label: Str, place: Place?) {
  live digit = place.map(at => at + 1) else 0

  // The page's own guard lasts half a second, and a device may allow a slower double click.
  <button
    class="choice"
    aria-keyshortcuts="{@digit}"
    on.click={if event.click_count <= 1 { game.answer(place) }}
  >
    <kbd aria-hidden="true">"{@digit}"</kbd>
    <span>{label}</span>
  </button>
}
