// The tablet in play, and what the player can do with it.
import random
import ./progress
import ./rules/history { Score }
import ./rules/round { Round }
import ./rules/sentences
import ./rules/tablet { ReturnWay, Slab, Tablet }
import ./rules/targets { Spot }

const idle_limit = 1m

pub var current = made_up_round(history.next_way(progress.scores))

// A phone gets shorter lines, so that each letter is wide enough to tap.
fn slab() -> Slab {
  if Window.size().0 < 640 { Slab { columns: 14, rows: 10 } } else { Slab { columns: 24, rows: 6 } }
}

fn now() -> Int { Clock.monotonic_micros() / 1000 }

fn made_up_round(way: ReturnWay) -> Round {
  var rng = random.new(Random.below(1 << 48))
  var text = sentences.compose(slab(), edit rng)
  Round(Tablet.carve(edit text, slab(), way, history.blind_spots(progress.recent), edit rng))
}

pub fn next_tablet(way: ReturnWay) { @current = made_up_round(way) }

pub fn score() -> Score {
  Score.from_lines(@current.tallies(), @current.tablet.return_way)
}

pub fn resume() { @current.resume(now()) }

pub fn pause() { @current.pause(now()) }

pub fn tap(spot: Spot) { @current.tap(spot) }

pub fn turn() {
  if @current.turn(now()) { progress.add(score()) }
}

task pause_when_hidden {
  loop {
    await Window.wait_for(["visibilitychange"])
    if not Window.is_visible() { pause() }
  }
}

// Otherwise one trip to the kitchen would swamp every real time in the charts.
task pause_when_idle {
  restart on @current

  await sleep(idle_limit)
  pause()
}
