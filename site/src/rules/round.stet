// The reading of one tablet. Only one line is open at a time, which is how each direction gets a
// clock of its own. Every `now` is in milliseconds, on a clock that never goes back.
import ./alphabet { is_letter }
import ./history { Score, every_other }
import ./questions { Place, Question, are_fair, asked_going }
import ./tablet { Tablet, directions_get_equal_numbers }
import ./tally { Tally }
import ./targets { Side, Spot }
import ./words { Word, is_in }
import ./wrap { joined }

part proofs/round

// The time that the ox takes to cross a line. It can't be turned sooner, so a double click doesn't
// skip a line.
pub const crossing_ms = 600

pub type Phase = ready | reading(since: Int) | paused | asking | finished

pub type Mark = plain | found | missed | mistaken

pub data Answer { question: Question, is_right: Bool }

pub type Round {
  pub readonly tablet: Tablet,
  pub readonly questions: List<Question>,
  pub readonly answers: List<Answer> = [],
  pub readonly phase: Phase = :ready,
  taps: List<Spot> = [],
  finished_ms: List<Int> = [],
  // The time that the open line had taken when it was last paused.
  banked_ms: Int = 0,
  // The lines on which the player went idle. Nobody knows how long those took to read.
  pub readonly untimed: Set<Int> = Set(),
}
  claim @finished_ms.size <= @tablet.lines.size
  claim (@phase is :asking | :finished) == (@finished_ms.size == @tablet.lines.size)
  claim are_fair(@questions, @tablet.lines)
  // The questions come in order after the last line, and the last answer finishes the tablet.
  claim @questions.starts_with(@answers.map(answer => answer.question))
  claim match @phase {
    :asking => @answers.size < @questions.size
    :finished => @answers.size == @questions.size
    else => @answers.is_empty()
  }
  claim every method {
    @questions == old @questions and @answers.starts_with(old @answers)
  }
  claim every spot in @taps { spot.line <= @finished_ms.size }
  claim every line in @untimed { 0 <= line < @tablet.lines.size }
  // Nothing changes the tablet, or the time or marks of a line that's finished.
  claim every method { identical(@tablet, old @tablet) }
  claim every method { @finished_ms.starts_with(old @finished_ms) }
  claim every method {
    every spot: Spot {
      if spot.line < (old self).line() { @mark(spot) == (old self).mark(spot) }
    }
  }

  // A line can stop being timed only while it's open, and is never timed again.
  claim every method {
    every line: Int {
      @is_timed(line) == (old self).is_timed(line)
        or ((old self).is_open(line) and not @is_timed(line))
    }
  }

// What a line's clock would show at the time `now`, if nothing were pressed until then.
pub spec fn Round.clock(self, line: Int, now: Int) -> Int {
  if 0 <= line < @finished_ms.size { return @finished_ms[line] }
  if line != @finished_ms.size { return 0 }
  if @phase is :reading(since) { @banked_ms + now - since } else { @banked_ms }
}

// Every clock starts at 0, and no button makes one jump. So with this, a line's time is exactly the
// time for which it was open.
pub proof fn only_the_open_line_is_timed(round: Round, line: Int, from: Int, to: Int) {
  claim round.clock(line, to) - round.clock(line, from)
    == if round.is_open(line) { to - from } else { 0 }
}

spec fn no_clock_jumps(before: Round, after: Round, now: Int) -> Bool {
  every line: Int { after.clock(line, now) == before.clock(line, now) }
}

pub fn Round.new(take tablet: Tablet, take questions: List<Question> = []) -> Round {
  require not tablet.lines.is_empty()
  proved require are_fair(questions, tablet.lines)
  claim result.questions == questions
  claim identical(result.tablet, tablet) and result.phase == :ready and result.line() == 0
  claim every line: Int {
    every now: Int { result.clock(line, now) == 0 }
  }

  claim result.taps.is_empty() and result.untimed.is_empty()

  Round { tablet, questions }
}

// The line that the player has got to, which is also the number of lines finished.
pub fn Round.line(self) -> Int { @finished_ms.size }

pub fn Round.is_open(self, line: Int) -> Bool {
  claim if @phase is :ready | :paused | :asking | :finished {
    not result
  } else {
    result == (line == @finished_ms.size)
  }

  @phase is :reading(_) and line == @line()
}

// Whether a line's carving can be seen.
pub fn Round.is_uncovered(self, line: Int) -> Bool {
  // Nothing can be read off the clock until the tablet is finished.
  claim if result { @phase == :finished or @is_open(@line()) }
  claim if @phase is :reading(_) | :finished { result == (line <= @finished_ms.size) }

  @phase is :reading(_) | :finished and line <= @line()
}

pub fn Round.is_timed(self, line: Int) -> Bool { not @untimed.has(line) }

pub fn Round.resume(edit self, now: Int) {
  claim old @phase is :asking | :finished or @is_open((old self).line())
  claim no_clock_jumps(old self, self, now) and @taps == old @taps
  claim if old @phase is :reading(_) | :asking | :finished { identical(self, old self) }

  if @phase is :ready | :paused { @phase = :reading(now) }
}

pub fn Round.pause(edit self, now: Int) {
  claim if old @phase is :reading(_) { @phase == :paused } else { identical(self, old self) }
  claim no_clock_jumps(old self, self, now) and @taps == old @taps
  claim @line() == (old self).line() and identical(@untimed, old @untimed)

  :reading(since) = @phase else return
  @banked_ms += now - since
  @phase = :paused
}

// Pauses for a player who may have been reading or away, so the open line can't be timed.
pub fn Round.go_idle(edit self, now: Int) {
  claim if old @phase is :reading(_) { @phase == :paused } else { identical(self, old self) }
  claim no_clock_jumps(old self, self, now) and @taps == old @taps
  claim @line() == (old self).line()
  claim every line: Int { not ((old self).is_open(line) and @is_timed(line)) }

  if @phase is :reading(_) { @untimed.add(@line()) }
  @pause(now)
}

pub fn Round.tap(edit self, spot: Spot) {
  // A line's score can't be changed before it's opened, while its clock is stopped, or afterward.
  claim if not (old self).is_open(spot.line) { identical(self, old self) }
  claim every other: Spot { other == spot or @mark(other) == (old self).mark(other) }
  claim if (old self).is_open(spot.line) {
    @mark(spot) == if @tablet.is_target(spot) { Mark.found } else { Mark.mistaken }
  }

  claim identical(self, Round { ..old self, taps: @taps })

  if @is_open(spot.line) { @taps.push_unique(spot) }
}

// Closes the open line, and opens the next or starts the questions. Returns true if this turn
// finished the tablet, as the last does if there are none.
pub fn Round.turn(edit self, now: Int) -> Bool {
  claim result == (@phase == :finished and old @phase != :finished)
  claim if old @phase is :reading(since) and now - since >= crossing_ms {
    @line() == (old self).line() + 1 and (@line() == @tablet.lines.size or @is_open(@line()))
  } else {
    identical(self, old self)
  }

  claim no_clock_jumps(old self, self, now) and @taps == old @taps
  claim identical(@untimed, old @untimed) and @answers == old @answers

  :reading(since) = @phase else return false
  if now - since < crossing_ms { return false }
  @finished_ms.push(@banked_ms + now - since)
  @banked_ms = 0
  @phase = if @finished_ms.size < @tablet.lines.size {
    :reading(now)
  } else if @questions.is_empty() {
    :finished
  } else {
    :asking
  }

  @phase == :finished
}

// The question that's waiting for an answer.
pub fn Round.question(self) -> read Question? {
  if @phase == :asking { @questions[@answers.size] } else { none }
}

// Takes the choice in this place, or none for "I don't know". Returns true if this answer finished
// the tablet.
pub fn Round.answer(edit self, place: Place?) -> Bool {
  claim result == (@phase == :finished and old @phase != :finished)
  claim identical(self, Round { ..old self, answers: @answers, phase: @phase })

  // An answer is right just if it names a word that's on the tablet.
  claim if old @phase == :asking {
    question = @questions[(old @answers).size]
    is_right = place is some(at) and is_in(question.choices[at], joined(@tablet.lines))
    @answers == old @answers + [Answer { question, is_right }]
  } else {
    identical(self, old self)
  }

  question = @question() else return false
  is_right = place is some(at) and question.choices[at] == question.right.word
  @answers.push(Answer { question, is_right })
  if @answers.size == @questions.size { @phase = :finished }
  @phase == :finished
}

// The words that were asked about and not known.
pub fn Round.missed_words(self, side: Side) -> List<Word> {
  @answers
    .filter(answer => answer.question.right.side == side and not answer.is_right)
    .map(answer => answer.question.right.word)
}

pub fn Round.mark(self, spot: Spot) -> Mark {
  spec is_target = @tablet.is_target(spot)
  claim (result == :found) == (is_target and @taps.has(spot))
  claim (result == :mistaken) == (not is_target and @taps.has(spot))

  // A target isn't given away while it can still be found.
  claim (result == :missed) == (is_target and not @taps.has(spot) and spot.line < @finished_ms.size)

  match (@tablet.is_target(spot), @taps.has(spot)) {
    (true, true) => :found
    (false, true) => :mistaken
    (true, false) if spot.line < @line() => :missed
    else => :plain
  }
}

pub spec fn Round.found_among(self, signs: [Spot]) -> [Char] {
  signs.filter(spot => @tablet.is_target(spot) and @taps.has(spot)).map(spot => spot.sign)
}

pub spec fn Round.missed_among(self, signs: [Spot]) -> [Char] {
  signs.filter(spot => @tablet.is_target(spot) and not @taps.has(spot)).map(spot => spot.sign)
}

// Whether a tally counts the marks on these signs and no others.
pub spec fn Round.is_counted(self, tally: Tally, signs: [Spot]) -> Bool {
  tally.found == @found_among(signs)
    and tally.missed == @missed_among(signs)
    and tally.false_taps == signs.count(spot => @taps.has(spot) and not @tablet.is_target(spot))
}

// One side's timed lines above `end`.
pub spec fn Round.timed_above(self, end: Int, side: Side) -> [Int] {
  if end <= 0 { return [] }
  line = end - 1
  @timed_above(line, side) + if side.has_line(line) and @is_timed(line) { [line] } else { [] }
}

pub spec fn Round.letters_on(self, line: Int) -> Int {
  if not 0 <= line < @tablet.lines.size { return 0 }
  @tablet.row(line).count(spot => is_letter(spot.sign) or spot.sign.is_digit())
}

pub spec fn Round.time_on(self, line: Int) -> Int { @finished_ms.get(line) else 0 }

// Whether a tally's speed is from all the letters and all the time of these lines, and no others.
pub spec fn Round.is_clocked(self, tally: Tally, lines: [Int]) -> Bool {
  tally.letters == lines.sum(line => @letters_on(line))
    and tally.ms == lines.sum(line => @time_on(line))
}

pub spec fn Round.is_tally_of(self, tally: Tally, line: Int) -> Bool {
  0 <= line < @finished_ms.size
    and @is_counted(tally, @tablet.row(line))
    and @is_clocked(tally, if @is_timed(line) { [line] } else { [] })
}

pub spec fn Round.has_answers_of(self, tally: Tally, side: Side) -> Bool {
  given = @answers.filter(answer => answer.question.right.side == side)
  tally.right_answers == given.count(answer => answer.is_right)
    and tally.wrong_answers == given.count(answer => not answer.is_right)
}

// The finished lines and the answers, added up by their direction.
pub fn Round.score(self) -> Score {
  spec done = @finished_ms.size
  claim result.return_way == @tablet.return_way
  claim @is_counted(result.forward, @tablet.signs_above(done, :forward))
  claim @is_counted(result.back, @tablet.signs_above(done, :back))
  claim @is_clocked(result.forward, @timed_above(done, :forward))
  claim @is_clocked(result.back, @timed_above(done, :back))
  claim @has_answers_of(result.forward, :forward) and @has_answers_of(result.back, :back)
  claim if @phase == :finished {
    result.forward.questions() == asked_going(@questions, :forward)
      and result.back.questions() == result.forward.questions()
  }

  // Finds and misses add up to the targets, so the charts compare the same number each way.
  claim if @phase == :finished {
    result.forward.targets() == @tablet.pairs.size and result.back.targets() == @tablet.pairs.size
  }

  tallies = @tallies()
  proof lines_add_up(self, tallies, :forward)
  proof lines_add_up(self, tallies, :back)
  proof each_target_is_found_or_missed(self, :forward)
  proof each_target_is_found_or_missed(self, :back)
  proof each_answer_is_right_or_wrong(@answers, :forward)
  proof each_answer_is_right_or_wrong(@answers, :back)
  prove if @phase == :finished { @answers.map(answer => answer.question) == @questions }
  lines = Score.from_lines(tallies, @tablet.return_way)
  Score {
    ..lines,
    forward: @with_answers(lines.forward, :forward),
    back: @with_answers(lines.back, :back),
  }
}

fn Round.with_answers(self, tally: Tally, side: Side) -> Tally {
  given = @answers.filter(answer => answer.question.right.side == side)
  Tally {
    ..tally,
    right_answers: given.count(answer => answer.is_right),
    wrong_answers: given.count(answer => not answer.is_right),
  }
}

// One for each line that's finished.
pub fn Round.tallies(self) -> List<Tally> {
  claim result.size == @finished_ms.size
  claim every line, tally in result { @is_tally_of(tally, line) }

  List.filled_by(@line(), line => @tally_of(line))
}

fn Round.tally_of(self, line: Int) -> Tally {
  require 0 <= line < @finished_ms.size
  claim @is_counted(result, @tablet.row(line))
  claim @is_clocked(result, if @is_timed(line) { [line] } else { [] })

  proof marks_sort_the_signs(self, line)
  proof row_has_the_lines_letters(@tablet, line)
  letters = @tablet.lines[line].count(sign => sign is 'A'..='Z' | '0'..='9')
  Tally {
    letters: if @is_timed(line) { letters } else { 0 },
    ms: if @is_timed(line) { @finished_ms[line] } else { 0 },
    found: @marked(line, :found),
    missed: @marked(line, :missed),
    false_taps: @marked(line, :mistaken).size,
  }
}

fn Round.marked(self, line: Int, mark: Mark) -> List<Char> {
  @tablet.row(line).filter(spot => @mark(spot) == mark).map(spot => spot.sign)
}
