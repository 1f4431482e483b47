// The tablet in play, and what the player can do with it.
import random
import ./bookmark
import ./keys
import ./progress
import ./rules/accept { to_text }
import ./rules/history
import ./rules/questions { Place }
import ./rules/round { Round }
import ./rules/sentences
import ./rules/tablet { ReturnWay, Slab, Tablet }
import ./rules/targets { Spot }
import ./rules/wrap { joined }

const idle_limit = 1m

pub var current = made_up_round(history.next_way(progress.scores), [])
pub var is_own_text = false
pub var uncarved = bookmark.unread.char_list()

// The text of the latest tablet to be started, whose words would be unfair as wrong choices.
var last_played = List<Char>()

// A tap or an arrow shows that the player is there, even if it changes nothing.
var moves = 0

// The part of the player's own text that a reload would have to carve again.
live unfinished = if @is_own_text and @current.phase != :finished {
  @current.tablet.lines.flatten()
} else {
  List<Char>()
}

pub live has_text_left = not (@unfinished.is_empty() and @uncarved.is_empty())

// A phone gets shorter lines, so that each letter is wide enough to tap.
fn slab() -> Slab {
  if Window.size().0 < 640 { Slab { columns: 14, rows: 10 } } else { Slab { columns: 24, rows: 6 } }
}

fn now() -> Int { Clock.monotonic_micros() / 1000 }

fn fresh_rng() -> random.Rng { random.new(Random.below(1 << 48)) }

fn carve(edit text: List<Char>, way: ReturnWay) -> Tablet {
  var rng = fresh_rng()
  Tablet.carve(edit text, slab(), way, history.blind_spots(progress.recent), edit rng)
}

fn made_up_round(way: ReturnWay, last_played: [Char]) -> Round {
  var rng = fresh_rng()
  var text = sentences.compose(slab(), edit rng)
  tablet = carve(edit text, way)
  Round(tablet, questions.for_made_up(tablet.lines, last_played, edit rng))
}

fn own_round(tablet: Tablet, rest: [Char]) -> Round {
  var rng = fresh_rng()
  Round(tablet, questions.for_own_text(tablet.lines, false, rest, @last_played, edit rng))
}

// Goes on with the player's own text if there's any left.
pub fn next_tablet(way: ReturnWay) {
  claim @current.tablet.return_way == way
  claim @is_own_text == not (old @uncarved).is_empty()
  claim if @is_own_text {
    joined(@current.tablet.lines) + @uncarved == old @uncarved
  } else {
    @uncarved.is_empty()
  }

  @is_own_text = not @uncarved.is_empty()
  var text = @uncarved
  @current = if @is_own_text {
    tablet = carve(edit text, way)
    own_round(tablet, text)
  } else {
    made_up_round(way, @last_played)
  }

  @uncarved = text
}

// Returns false, and keeps the tablet in play, if the text's first tablet would have no targets.
pub fn use_own_text(take text: List<Char>) -> Bool {
  claim last Tablet.carve returned first and result == (first.pairs.size > 0)
  claim if result {
    joined(@current.tablet.lines) + @uncarved == old text and @current.tablet.pairs.size > 0
  } else {
    identical(@current, old @current) and @uncarved == old @uncarved
  }

  claim @is_own_text == (result or old @is_own_text)

  way = if @current.phase == :finished {
    history.next_way(progress.scores)
  } else {
    @current.tablet.return_way
  }

  first = carve(edit text, way)
  if first.pairs.is_empty() { return false }
  @current = own_round(first, text)
  @uncarved = text
  @is_own_text = true
  true
}

pub fn drop_own_text() {
  claim @uncarved.is_empty() and not @is_own_text

  @uncarved.clear()
  next_tablet(@current.tablet.return_way)
}

pub fn start_over() {
  claim @uncarved.is_empty() and not @is_own_text

  progress.erase()
  @uncarved.clear()
  next_tablet(history.next_way([]))
}

pub fn resume() {
  @last_played = @current.tablet.lines.flatten()
  @current.resume(now())
}

pub fn pause() { @current.pause(now()) }

pub fn note_move() { @moves += 1 }

pub fn tap(spot: Spot) {
  note_move()
  @current.tap(spot)
}

pub fn turn() {
  if @current.turn(now()) { progress.add(@current.score()) }
}

pub fn answer(place: Place?) {
  if @current.answer(place) { progress.add(@current.score()) }
}

task go_on_from_bookmark {
  if not @uncarved.is_empty() { next_tablet(@current.tablet.return_way) }
}

task move_bookmark {
  restart on @unfinished, @uncarved

  bookmark.keep_unread(to_text(@unfinished + @uncarved))
}

task pause_when_hidden {
  loop {
    await Window.wait_for(["visibilitychange"])
    if not Window.is_visible() { pause() }
  }
}

// Without this, one trip to the kitchen would swamp every real time in the charts.
task pause_when_idle {
  restart on @current, @moves, keys.focused

  await sleep(idle_limit)
  @current.go_idle(now())
}
