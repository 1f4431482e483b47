// The card that stands in the field while the clock is stopped.
import widgets/dialog
import ../game
import ../my_letters
import ../progress
import ../rules/alphabet { is_flippable }
import ./glyph { Inscription }
import ./letters { listed }

action ask_to_drop_text() {
  skip if running

  is_sure = await dialog.confirm(
    "Use made-up sentences?",
    "The rest of your text will be dropped.",
    accept: "Drop it",
    decline: "Keep my text",
    is_destructive: true,
  )

  if is_sure { game.drop_own_text() }
}

pub view Signpost() {
  live way = game.current.tablet.return_way
  live is_paused = game.current.phase == :paused

  <section class="placard signpost">
    if not @is_paused {
      <p class="kicker">
        "Tablet {progress.scores.size + 1}" if game.is_own_text { ", from your own text" }
      </p>
    }
    <h2>
      if @is_paused { "The ox is resting" } else { "Find the letters that face the wrong way" }
    </h2>
    if not game.current.is_timed(game.current.line()) {
      <p><strong>"A minute went by without a move, so this line won't be timed."</strong></p>
    }
    <div
      class="sample stone"
      role="img"
      aria-label="Two sample lines, each with one flipped letter"
    >
      <Inscription text="THE OX PLOWS" odd_one={7}/>
      <Inscription text="THEN RETURNS" direction={@way} odd_one={5}/>
    </div>
    <p>
      "Every second line runs back from the right, "
      if @way == :mirrored { "in mirror writing. " } else { "turned upside down. " }
      "Tap any letter that faces against its line, like the two ringed here, and then turn the ox. "
      "Some lines have none."
    </p>
    if not @is_paused {
      <p><strong>"Read the words too, since questions will follow."</strong></p>
      <Practice/>
    }
    <button id="plow" class="primary" autofocus on.click={game.resume()}>
      if @is_paused { "Plow on" } else { "Start plowing" }
    </button>
    if game.is_own_text {
      <button class="link" on.click={ask_to_drop_text()}>"Use made-up sentences"</button>
    }
  </section>
}

view Practice() {
  live symmetric = my_letters.practiced.filter(letter => not is_flippable(letter))

  <form class="practice" on.submit={game.resume()}>
    <label>
      "Letters to practice"
      <input
        placeholder="Up to three"
        autocomplete="off"
        spellcheck="false"
        value={my_letters.typed}
        on.input={my_letters.keep(value)}
      />
    </label>
    <div role="status">
      if not my_letters.practiced.is_empty() {
        <p><strong>"Practicing {listed(my_letters.practiced, "and")}"</strong></p>
      }
      if not @symmetric.is_empty() {
        <p class="muted">
          "{listed(@symmetric, "and")} can't be flipped, being the same both ways."
        </p>
      }
      if game.is_own_text and @symmetric.size < my_letters.practiced.size {
        <p class="muted">"A letter is seldom flipped unless both directions have it."</p>
      }
    </div>
  </form>
}
