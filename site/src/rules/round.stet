// The reading of one tablet. Only one line is open at a time, which is how each direction gets a
// clock of its own. Every `now` is in milliseconds, on a clock that never goes back.
import ./tablet { Tablet }
import ./tally { Tally }
import ./targets { Spot }

// The time that the ox takes to cross a line. It can't be turned sooner, so a double click doesn't
// skip a line.
pub const crossing_ms = 600

pub type Phase = ready | reading(since: Int) | paused | finished

pub type Mark = plain | found | missed | mistaken

pub type Round {
  pub readonly tablet: Tablet,
  pub readonly phase: Phase = :ready,
  taps: List<Spot> = [],
  finished_ms: List<Int> = [],
  // The time that the open line had taken when it was last paused.
  banked_ms: Int = 0,
}
  claim @finished_ms.size <= @tablet.lines.size
  claim (@phase == :finished) == (@finished_ms.size == @tablet.lines.size)

pub fn Round.new(take tablet: Tablet) -> Round {
  require not tablet.lines.is_empty()

  Round { tablet }
}

// The line that the player has got to, which is also the number of lines finished.
pub fn Round.line(self) -> Int { @finished_ms.size }

pub fn Round.is_open(self, line: Int) -> Bool { @phase is :reading(_) and line == @line() }

pub fn Round.resume(edit self, now: Int) {
  if @phase is :ready | :paused { @phase = :reading(now) }
}

pub fn Round.pause(edit self, now: Int) {
  :reading(since) = @phase else return
  @banked_ms += now - since
  @phase = :paused
}

pub fn Round.tap(edit self, spot: Spot) {
  // A line's score can't be changed before it's opened, while its clock is stopped, or afterward.
  claim if not (old self).is_open(spot.line) { identical(self, old self) }
  claim every other: Spot { other == spot or @mark(other) == (old self).mark(other) }

  if @is_open(spot.line) { @taps.push_unique(spot) }
}

// Closes the open line and opens the next. Returns true if this turn finished the tablet.
pub fn Round.turn(edit self, now: Int) -> Bool {
  claim result == (@phase == :finished and old @phase != :finished)

  :reading(since) = @phase else return false
  if now - since < crossing_ms { return false }
  @finished_ms.push(@banked_ms + now - since)
  @banked_ms = 0
  @phase = if @finished_ms.size == @tablet.lines.size { :finished } else { :reading(now) }
  @phase == :finished
}

pub fn Round.mark(self, spot: Spot) -> Mark {
  match (@tablet.is_target(spot), @taps.has(spot)) {
    (true, true) => :found
    (false, true) => :mistaken
    (true, false) if spot.line < @line() => :missed
    else => :plain
  }
}

// One for each line that's finished.
pub fn Round.tallies(self) -> List<Tally> { List.filled_by(@line(), line => @tally_of(line)) }

fn Round.tally_of(self, line: Int) -> Tally {
  Tally {
    letters: @tablet.lines[line].count(sign => sign is 'A'..='Z' | '0'..='9'),
    ms: @finished_ms[line],
    found: @marked(line, :found),
    missed: @marked(line, :missed),
    false_taps: @marked(line, :mistaken).size,
  }
}

fn Round.marked(self, line: Int, mark: Mark) -> List<Char> {
  @tablet.row(line).filter(spot => @mark(spot) == mark).map(spot => spot.sign)
}
