// The tablet in play, and what the player can do with it.
import random
import ./rules/round { Round }
import ./rules/sentences
import ./rules/tablet { Slab, Tablet }
import ./rules/targets { Spot }

const idle_limit = 1m

pub var current = first_round()

// A phone gets shorter lines, so that each letter is wide enough to tap.
fn slab() -> Slab {
  if Window.size().0 < 640 { Slab { columns: 14, rows: 10 } } else { Slab { columns: 24, rows: 6 } }
}

fn now() -> Int { Clock.monotonic_micros() / 1000 }

fn first_round() -> Round {
  var rng = random.new(Random.below(1 << 48))
  var text = sentences.compose(slab(), edit rng)
  Round(Tablet.carve(edit text, slab(), :mirrored, [], edit rng))
}

pub fn resume() { @current.resume(now()) }

pub fn pause() { @current.pause(now()) }

pub fn tap(spot: Spot) { @current.tap(spot) }

pub fn turn() { _ = @current.turn(now()) }

task pause_when_hidden {
  loop {
    await Window.wait_for(["visibilitychange"])
    if not Window.is_visible() { pause() }
  }
}

// Otherwise one trip to the kitchen would swamp every real time in the charts.
task pause_when_idle {
  restart on @current

  await sleep(idle_limit)
  pause()
}
