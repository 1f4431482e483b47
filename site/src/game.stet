// The tablet in play, and what the player can do with it.
import random
import ./bookmark
import ./keys
import ./my_letters
import ./progress
import ./rules/history
import ./rules/passage { Passage }
import ./rules/practice { Priorities }
import ./rules/questions { Place }
import ./rules/round { Round }
import ./rules/sentences
import ./rules/shapes { Direction }
import ./rules/tablet { ReturnWay, Slab, Tablet }
import ./rules/targets { Spot }
import ./rules/wrap { joined }

const idle_limit = 1m

live must_be_mirrored = progress.scores.size < history.tablets_before_inverted

// The player's own text, from the start of the tablet in play. It's empty if that one is made up.
pub var own_text = bookmark.unread()
pub live is_own_text = not @own_text.signs.is_empty()

// The text of the latest tablet to be started. The player may remember its words, so the next
// questions offer none as a wrong choice, and ask about one only for want of any other.
var last_played = List<Char>()

pub var current = new_round(@own_text, history.next_way(progress.scores), priorities())

// A tap or an arrow shows that the player is there, even if it changes nothing.
var moves = 0

// Whatever led to it, here or in another tab, none of the first three tablets waits upside down.
tested claim if @current.phase == :ready and progress.scores.size < 3 {
  @current.tablet.return_way == :mirrored
}

// Whatever led to it, a tablet of the player's own text is at their place in it.
tested claim if @is_own_text { @own_text.signs.starts_with(@current.tablet.lines.flatten()) }

// A phone gets shorter lines, so that each letter is wide enough to tap.
fn slab() -> Slab {
  if Window.size().0 < 640 { Slab { columns: 14, rows: 10 } } else { Slab { columns: 24, rows: 6 } }
}

fn now() -> Int { Clock.monotonic_micros() / 1000 }

fn fresh_rng() -> random.Rng { random.new(Random.below(1 << 48)) }

fn priorities() -> Priorities {
  Priorities { practiced: my_letters.practiced, hardly_noticed: progress.hardly_noticed }
}

fn carve(text: [Char], stone: Slab, way: ReturnWay, letters: Priorities) -> Tablet {
  var rng = fresh_rng()
  Tablet.carve(text, stone, way, letters, edit rng)
}

fn made_up_round(way: ReturnWay, letters: Priorities) -> Round {
  claim result.phase == :ready
  claim result.tablet.return_way == way and result.tablet.priorities == letters
  claim sentences.are_balanced(result.tablet.lines)

  stone = slab()
  var rng = fresh_rng()
  tablet = carve(sentences.compose(stone, letters.practiced, edit rng), stone, way, letters)
  Round(tablet, questions.for_made_up(tablet.lines, @last_played, edit rng))
}

fn own_round(tablet: Tablet, text: Passage) -> Round {
  var rng = fresh_rng()
  Round(tablet, questions.for_own_text(tablet.lines, text, @last_played, edit rng))
}

// The start of this text, or made-up sentences if it's empty.
fn new_round(text: Passage, way: ReturnWay, letters: Priorities) -> Round {
  claim result.tablet.return_way == way and result.tablet.priorities == letters
  claim if text.signs.is_empty() {
    sentences.are_balanced(result.tablet.lines)
  } else {
    text.signs.starts_with(joined(result.tablet.lines))
  }

  if text.signs.is_empty() { return made_up_round(way, letters) }
  own_round(carve(text.signs, slab(), way, letters), text)
}

fn set_out(take text: Passage, way: ReturnWay) {
  claim @current.tablet.priorities.practiced == old my_letters.practiced
  claim @current.tablet.priorities.hardly_noticed == old progress.hardly_noticed

  @current = new_round(text, way, priorities())
  @own_text = text
}

// The part of the player's own text that's waiting for later tablets.
fn uncarved() -> Passage {
  if @is_own_text { @own_text.after(@current.tablet.lines) } else { Passage {} }
}

// Whether a reload would go on with the player's own text.
pub live has_text_left = @is_own_text
  and (@current.phase != :finished or @current.tablet.lines.flatten().size < @own_text.signs.size)

// Goes on with the player's own text if there's any left.
pub fn next_tablet(way: ReturnWay) {
  claim @current.tablet.return_way == way
  claim @current.tablet.priorities.practiced == old my_letters.practiced
  claim @current.tablet.priorities.hardly_noticed == old progress.hardly_noticed

  // The text moves on by just the tablet that was in play, and the new one is carved from there.
  claim if old @is_own_text {
    joined(old @current.tablet.lines) + @own_text.signs == old @own_text.signs
  } else {
    not @is_own_text
  }

  claim if @is_own_text {
    @own_text.signs.starts_with(joined(@current.tablet.lines))
  } else {
    sentences.are_balanced(@current.tablet.lines)
  }

  set_out(uncarved(), way)
}

// Returns false, and keeps the tablet in play, if the text's first tablet would have no targets.
pub fn use_own_text(take signs: List<Char>) -> Bool {
  claim last Tablet.carve returned first and result == (first.pairs.size > 0)
  claim if result {
    @own_text.signs == old signs
      and not @own_text.signs.is_empty()
      and @own_text.signs.starts_with(joined(@current.tablet.lines))
      and @current.tablet.pairs.size > 0
  } else {
    identical(@current, old @current) and @own_text == old @own_text
  }

  claim if result {
    @current.tablet.priorities.practiced == old my_letters.practiced
      and @current.tablet.priorities.hardly_noticed == old progress.hardly_noticed
  }

  way = if @current.phase == :finished {
    history.next_way(progress.scores)
  } else {
    @current.tablet.return_way
  }

  first = carve(signs, slab(), way, priorities())
  if first.pairs.is_empty() { return false }
  @own_text = Passage { signs }
  @current = own_round(first, @own_text)
  true
}

// While a tablet waits, the player may type other letters, and another tab may change or erase
// their progress.
fn update_waiting_tablet() {
  spec before = old @current
  spec is_among_first = old progress.scores.size < 3
  claim if before.phase == :ready {
    @current.phase == :ready
      and @current.tablet.priorities.practiced == old my_letters.practiced
      and @current.tablet.priorities.hardly_noticed == old progress.hardly_noticed
      and @current.tablet.return_way
        == if is_among_first { Direction.mirrored } else { before.tablet.return_way }
  } else {
    identical(@current, before)
  }

  // None of the player's own text is skipped or repeated.
  claim @own_text == old @own_text
  claim if @is_own_text { @current.tablet.lines == before.tablet.lines }

  // With the same letters, it can only be turned, and only if it's among the first three.
  claim if @current.tablet.priorities == before.tablet.priorities {
    @current.tablet.lines == before.tablet.lines
      and @current.tablet.pairs == before.tablet.pairs
      and @current.questions == before.questions
      and (is_among_first or identical(@current, before))
  }

  if @current.phase != :ready { return }
  letters = priorities()
  if @current.tablet.return_way == :inverted and @must_be_mirrored {
    @current = Round(@current.tablet.mirrored(), @current.questions)
  }

  if @current.tablet.priorities == letters { return }
  if @is_own_text {
    var rng = fresh_rng()
    @current = Round(@current.tablet.retargeted(letters, edit rng), @current.questions)
  } else {
    @current = made_up_round(@current.tablet.return_way, letters)
  }
}

pub fn drop_own_text() {
  claim @own_text.signs.is_empty() and not @is_own_text

  set_out(Passage {}, @current.tablet.return_way)
}

pub fn start_over() {
  claim @own_text.signs.is_empty() and not @is_own_text

  progress.erase()
  my_letters.keep("")
  set_out(Passage {}, history.next_way([]))
}

pub fn resume() {
  @last_played = @current.tablet.lines.flatten()
  @current.resume(now())
}

pub fn pause() { @current.pause(now()) }

pub fn note_move() { @moves += 1 }

pub fn tap(spot: Spot) {
  note_move()
  @current.tap(spot)
}

pub fn turn() {
  if @current.turn(now()) { progress.add(@current.score()) }
}

pub fn answer(place: Place?) {
  if @current.answer(place) { progress.add(@current.score()) }
}

// A new tablet is watched too, since it may take its way from one that was started before an erase.
task watch_waiting_tablet {
  run while @current.phase == :ready
  restart on priorities(), @must_be_mirrored, @current.tablet.return_way

  update_waiting_tablet()
}

// A reload carves an unfinished tablet again.
task move_bookmark {
  restart on @own_text, @current.phase == :finished

  bookmark.keep_unread(if @current.phase == :finished { uncarved() } else { @own_text })
}

task pause_when_hidden {
  loop {
    await Window.wait_for(["visibilitychange"])
    if not Window.is_visible() { pause() }
  }
}

// Without this, one trip to the kitchen would swamp every real time in the charts.
task pause_when_idle {
  restart on @current, @moves, keys.focused

  await sleep(idle_limit)
  @current.go_idle(now())
}
