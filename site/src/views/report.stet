// The progress screen.
import ../progress
import ../rules/history { Score }
import ./figures { ProgressBars }
import ./glyph { Inscription }
import ./ledger { Ledger }
import ./letters { Letters }
import ./trend { Trend }

pub view Report(on.play) {
  live older = progress.scores.size - progress.recent.size

  if progress.scores.is_empty() {
    <section class="panel fallow">
      <div class="stone">
        <Inscription text="THIS FIELD "/>
        <Inscription text="LIES FALLOW" direction={:mirrored}/>
      </div>
      <p>"Finish a tablet, and your speed and misses in each direction will be charted here."</p>
      <button class="primary" on.click={on.play()}>"Go to the tablet"</button>
    </section>
    return
  }

  <div class="report">
    <hgroup>
      <h2>{headline(progress.scores)}</h2>
      if @older > 0 {
        <p>"The charts cover your last {progress.recent.size} tablets."</p>
      }
    </hgroup>
    <div class="panel beside"><Trend scores={progress.recent} first_number={@older + 1}/></div>
    <div class="panel beside"><ProgressBars scores={progress.recent}/></div>
    <section class="panel"><Letters/></section>
    <section class="panel"><Ledger/></section>
  </div>
}

fn headline(scores: [Score]) -> Text {
  match history.headline(scores) {
    :untimed => "No mirrored line has been timed yet"
    :unconfirmed => "No mirrored speed has been confirmed yet"
    :speed(speed) => "You read mirror writing at {speed} letters a minute"
    :change(from, to) => "Your mirror reading has gone from {from} to {to} letters a minute"
  }
}
