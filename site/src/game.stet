// The tablet in play, and what the player can do with it.
import random
import ./bookmark
import ./keys
import ./my_letters
import ./progress
import ./rules/accept { to_text }
import ./rules/history
import ./rules/practice { Priorities }
import ./rules/questions { Place }
import ./rules/round { Round }
import ./rules/sentences
import ./rules/tablet { ReturnWay, Slab, Tablet }
import ./rules/targets { Spot }
import ./rules/words { ends_mid_word }
import ./rules/wrap { joined }

const idle_limit = 1m

live priorities = Priorities {
  practiced: my_letters.practiced,
  hardly_noticed: progress.hardly_noticed,
}

pub var current = made_up_round(history.next_way(progress.scores), [])
pub var is_own_text = false
pub var uncarved = bookmark.unread.char_list()

// A word that's longer than a line may be broken across tablets, and its end mustn't be asked
// about.
var is_current_mid_word = false
var is_uncarved_mid_word = bookmark.is_mid_word

// The text of the latest tablet to be started, whose words would be unfair as wrong choices.
var last_played = List<Char>()

// A tap or an arrow shows that the player is there, even if it changes nothing.
var moves = 0

// The part of the player's own text that a reload would have to carve again.
live unfinished = if @is_own_text and @current.phase != :finished {
  @current.tablet.lines.flatten()
} else {
  List<Char>()
}

pub live has_text_left = not (@unfinished.is_empty() and @uncarved.is_empty())

live is_left_mid_word = @has_text_left
  and if @unfinished.is_empty() { @is_uncarved_mid_word } else { @is_current_mid_word }

// Another tab may erase the progress after this one's way was chosen.
live is_inverted_too_soon = @current.phase == :ready
  and @current.tablet.return_way == :inverted
  and progress.scores.size < history.tablets_before_inverted

// Whatever led to it, here or in another tab, none of the first three tablets waits upside down.
tested claim if @current.phase == :ready and progress.scores.size < 3 {
  @current.tablet.return_way == :mirrored
}

// A phone gets shorter lines, so that each letter is wide enough to tap.
fn slab() -> Slab {
  if Window.size().0 < 640 { Slab { columns: 14, rows: 10 } } else { Slab { columns: 24, rows: 6 } }
}

fn now() -> Int { Clock.monotonic_micros() / 1000 }

fn fresh_rng() -> random.Rng { random.new(Random.below(1 << 48)) }

fn carve(edit text: List<Char>, stone: Slab, way: ReturnWay) -> Tablet {
  var rng = fresh_rng()
  Tablet.carve(edit text, stone, way, @priorities, edit rng)
}

fn made_up_round(way: ReturnWay, last_played: [Char]) -> Round {
  claim result.phase == :ready
  claim result.tablet.return_way == way
  claim result.tablet.priorities.practiced == old my_letters.practiced
  claim result.tablet.priorities.hardly_noticed == old progress.hardly_noticed
  claim sentences.are_balanced(result.tablet.lines)

  stone = slab()
  var rng = fresh_rng()
  var text = sentences.compose(stone, @priorities.practiced, edit rng)
  tablet = carve(edit text, stone, way)
  Round(tablet, questions.for_made_up(tablet.lines, last_played, edit rng))
}

// Puts a tablet of the player's own text in play, and keeps the rest for later.
fn set_out(tablet: Tablet, is_mid_word: Bool, take rest: List<Char>) {
  var rng = fresh_rng()
  asked = questions.for_own_text(tablet.lines, is_mid_word, rest, @last_played, edit rng)
  @current = Round(tablet, asked)
  @is_current_mid_word = is_mid_word
  @uncarved = rest
  @is_uncarved_mid_word = ends_mid_word(tablet.lines.flatten(), is_mid_word)
}

// Goes on with the player's own text if there's any left.
pub fn next_tablet(way: ReturnWay) {
  claim @current.tablet.return_way == way
  claim @current.tablet.priorities.practiced == old my_letters.practiced
  claim @current.tablet.priorities.hardly_noticed == old progress.hardly_noticed
  claim @is_own_text == not (old @uncarved).is_empty()
  claim if @is_own_text {
    joined(@current.tablet.lines) + @uncarved == old @uncarved
  } else {
    @uncarved.is_empty() and sentences.are_balanced(@current.tablet.lines)
  }

  has_text = not @uncarved.is_empty()
  if has_text {
    var text = @uncarved
    tablet = carve(edit text, slab(), way)
    set_out(tablet, @is_uncarved_mid_word, text)
  } else {
    @current = made_up_round(way, @last_played)
  }

  @is_own_text = has_text
}

// Returns false, and keeps the tablet in play, if the text's first tablet would have no targets.
pub fn use_own_text(take text: List<Char>) -> Bool {
  claim last Tablet.carve returned first and result == (first.pairs.size > 0)
  claim if result {
    joined(@current.tablet.lines) + @uncarved == old text and @current.tablet.pairs.size > 0
  } else {
    identical(@current, old @current) and @uncarved == old @uncarved
  }

  claim @is_own_text == (result or old @is_own_text)
  claim if result {
    @current.tablet.priorities.practiced == old my_letters.practiced
  }

  claim if result {
    @current.tablet.priorities.hardly_noticed == old progress.hardly_noticed
  }

  way = if @current.phase == :finished {
    history.next_way(progress.scores)
  } else {
    @current.tablet.return_way
  }

  first = carve(edit text, slab(), way)
  if first.pairs.is_empty() { return false }
  set_out(first, false, text)
  @is_own_text = true
  true
}

// Brings a tablet that hasn't been started up to date with the player's letters, and with those
// that they hardly notice.
fn follow_letters() {
  claim if old @current.phase == :ready {
    @current.phase == :ready
      and @current.tablet.priorities.practiced == old my_letters.practiced
      and @current.tablet.priorities.hardly_noticed == old progress.hardly_noticed
  } else {
    identical(@current, old @current)
  }

  claim @current.tablet.return_way == old @current.tablet.return_way

  // None of the player's own text is skipped or repeated.
  claim @uncarved == old @uncarved and @is_own_text == old @is_own_text
  claim if @is_own_text { @current.tablet.lines == old @current.tablet.lines }

  if @current.phase != :ready or @current.tablet.priorities == @priorities { return }
  if @is_own_text {
    var rng = fresh_rng()
    tablet = @current.tablet.retargeted(@priorities, edit rng)
    @current = Round(tablet, @current.questions)
  } else {
    @current = made_up_round(@current.tablet.return_way, @last_played)
  }
}

fn follow_progress() {
  claim if old @current.phase == :ready and old progress.scores.size < 3 {
    @current.phase == :ready and @current.tablet.return_way == :mirrored
  } else {
    identical(@current, old @current)
  }

  claim @current.tablet.lines == old @current.tablet.lines and @uncarved == old @uncarved
  claim @current.tablet.pairs == old @current.tablet.pairs
  claim @current.questions == old @current.questions

  if @is_inverted_too_soon {
    @current = Round(@current.tablet.mirrored(), @current.questions)
  }
}

pub fn drop_own_text() {
  claim @uncarved.is_empty() and not @is_own_text

  @uncarved.clear()
  next_tablet(@current.tablet.return_way)
}

pub fn start_over() {
  claim @uncarved.is_empty() and not @is_own_text

  progress.erase()
  my_letters.keep("")
  @uncarved.clear()
  next_tablet(history.next_way([]))
}

pub fn resume() {
  @last_played = @current.tablet.lines.flatten()
  @current.resume(now())
}

pub fn pause() { @current.pause(now()) }

pub fn note_move() { @moves += 1 }

pub fn tap(spot: Spot) {
  note_move()
  @current.tap(spot)
}

pub fn turn() {
  if @current.turn(now()) { progress.add(@current.score()) }
}

pub fn answer(place: Place?) {
  if @current.answer(place) { progress.add(@current.score()) }
}

task go_on_from_bookmark {
  if not @uncarved.is_empty() { next_tablet(@current.tablet.return_way) }
}

// Another tab may change these.
task watch_letters {
  restart on @priorities

  follow_letters()
}

task watch_progress {
  run while @is_inverted_too_soon

  follow_progress()
}

task move_bookmark {
  restart on @unfinished, @uncarved, @is_left_mid_word

  bookmark.keep_unread(to_text(@unfinished + @uncarved), @is_left_mid_word)
}

task pause_when_hidden {
  loop {
    await Window.wait_for(["visibilitychange"])
    if not Window.is_visible() { pause() }
  }
}

// Without this, one trip to the kitchen would swamp every real time in the charts.
task pause_when_idle {
  restart on @current, @moves, keys.focused

  await sleep(idle_limit)
  @current.go_idle(now())
}
