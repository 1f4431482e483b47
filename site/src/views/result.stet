// What's shown beside a finished tablet.
import ../game
import ../progress
import ../rules/accept { to_text }
import ../rules/history { other_way, tablets_before_inverted }
import ../rules/shapes { Direction }
import ../rules/tally { total }
import ../rules/targets { Side }
import ./figures { ResultBars }

pub view Result() {
  live score = game.current.score()
  live all = total([@score.forward, @score.back])
  live untimed = game.current.untimed.size
  live next_way = history.next_way(progress.scores)
  live to_go = tablets_before_inverted - progress.scores.size

  <hgroup class="verdict" role="status">
    <h2>
      if @all.targets() == 0 {
        "There were none to find"
      } else {
        "You found {@all.found.size} of {@all.targets()}"
      }
    </h2>
    if @score.back.pace_against(@score.forward) is some(pace) {
      <p>"{@score.return_way.label}, you read at {pace}% of your forward speed."</p>
    }
    <MissedWords side={:forward} direction={:forward}/>
    <MissedWords side={:back} direction={@score.return_way}/>
    if @untimed > 0 {
      <p>"{@untimed.with_noun("line wasn't", "lines weren't")} timed."</p>
    }
    if @all.false_taps > 0 {
      <p>"You made {@all.false_taps.with_noun("false tap", "false taps")}."</p>
    }
  </hgroup>
  <div class="onward">
    <button class="primary" autofocus on.click={game.next_tablet(@next_way)}>
      "Next tablet, {@next_way.label.lower_ascii()}"
    </button>
    if @to_go > 0 {
      <small class="muted">"Lines turn upside down after {@to_go} more."</small>
    } else {
      <button class="link" on.click={game.next_tablet(other_way(@next_way))}>
        "Or have it {other_way(@next_way).label.lower_ascii()}"
      </button>
    }
  </div>
  <ResultBars score={@score}/>
}

view MissedWords(side: Side, direction: Direction) {
  live words = game.current.missed_words(side).map(word => to_text(word))

  if not @words.is_empty() {
    <p>
      "{direction.label}, you missed the {if @words.size == 1 { "word" } else { "words" }} "
      "{@words.join(" and ")}."
    </p>
  }
}
