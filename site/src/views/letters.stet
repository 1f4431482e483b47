// Names the letters whose reversal the player hardly notices.
import ../progress
import ../rules/history { LetterScore, letter_scores }
import ../rules/tally { percent }
import ./glyph { Glyph }

pub view Letters() {
  <hgroup>
    if progress.hardly_noticed.is_empty() {
      <h3>"No letter keeps slipping past you"</h3>
      <p>"A letter is named here once you've missed it twice, and at least half the time."</p>
    } else {
      <h3>"You hardly notice a reversed {listed(progress.hardly_noticed, "or")}"</h3>
      <p>
        "That's two misses or more, and at least half the time. New tablets will favor such letters."
      </p>
    }
  </hgroup>
  <ul class="letters">
    for score in letter_scores(progress.recent) { <Tile score={score}/> }
  </ul>
}

view Tile(score: LetterScore) {
  <li class.untried={score.targets == 0}>
    <div
      class="stone"
      class.hardly-noticed={score.is_hardly_noticed()}
      role="img"
      aria-label="{score.letter}"
    >
      <span><Glyph sign={score.letter}/></span>
      <span class.missed={score.is_hardly_noticed()}>
        <Glyph sign={score.letter} is_flipped={true}/>
      </span>
    </div>
    <div class="gauge">
      <div style.width="{percent(score.missed, score.targets) else 0}%"></div>
    </div>
    <small>
      if score.targets == 0 { "not met" } else { "missed {score.missed} of {score.targets}" }
    </small>
  </li>
}

pub fn listed(letters: [Char], conjunction: Str) -> Text {
  var names = letters.map(letter => "{letter}")
  last = names.pop() else return ""
  if names.is_empty() { last } else { "{names.join(", ")} {conjunction} {last}" }
}

expect listed(['N'], "or") == "N"
expect listed(['N', 'S', 'Z'], "or") == "N, S or Z"
