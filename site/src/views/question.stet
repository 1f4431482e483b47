// The card that asks what the tablet said, once the stone is covered.
import ../game
import ../rules/accept { to_text }
import ../rules/questions { Place, Question }

pub view QuestionCard(question: Question) {
  <section id="question" class="placard question">
    <p class="kicker">"Question {game.current.answers.size + 1} of {game.current.questions.size}"</p>
    <h2>"Which of these words was on the tablet?"</h2>
    <div class="choices">
      for place, word in question.choices key place {
        <Choice label={to_text(word)} place={Place(place)}/>
      }
    </div>
    <Choice label="I don't know" place={none}/>
  </section>
}

view Choice(label: Str, place: Place?) {
  <button class="choice" on.click={game.answer(place)}><span>{label}</span></button>
}
