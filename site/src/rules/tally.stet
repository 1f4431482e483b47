import json { Json }

// How the reading of some lines went.
pub data Tally {
  // The letters and digits on the lines that were timed, and how long those lines took. Spaces and
  // punctuation don't count.
  letters: Size = 0,
  ms: Size = 0,
  found: List<Char> = [],
  missed: List<Char> = [],
  false_taps: Size = 0,
  // The answers to the questions on these lines' words. Older tablets were saved with none.
  right_answers: Size = 0,
  wrong_answers: Size = 0,
}

pub Tally is Json

// An unconfirmed speed doesn't count, since its lines may not have been read.
pub data Speed { letters_a_minute: Int, is_unconfirmed: Bool }

pub spec fn is_total(whole: Tally, parts: [Tally]) -> Bool {
  whole.letters == parts.sum(part => Int(part.letters))
    and whole.ms == parts.sum(part => Int(part.ms))
    and whole.found == parts.flat_map(part => part.found)
    and whole.missed == parts.flat_map(part => part.missed)
    and whole.false_taps == parts.sum(part => Int(part.false_taps))
    and whole.right_answers == parts.sum(part => Int(part.right_answers))
    and whole.wrong_answers == parts.sum(part => Int(part.wrong_answers))
}

pub fn total(tallies: [Tally]) -> Tally {
  Tally {
    letters: tallies.sum(tally => Int(tally.letters)),
    ms: tallies.sum(tally => Int(tally.ms)),
    found: tallies.flat_map(tally => tally.found),
    missed: tallies.flat_map(tally => tally.missed),
    false_taps: tallies.sum(tally => Int(tally.false_taps)),
    right_answers: tallies.sum(tally => Int(tally.right_answers)),
    wrong_answers: tallies.sum(tally => Int(tally.wrong_answers)),
  }
}

pub fn Tally.targets(self) -> Int { @found.size + @missed.size }

pub fn Tally.questions(self) -> Int { @right_answers + @wrong_answers }

// Whether no whole number is closer to `top / bottom`.
pub spec fn is_nearest(number: Int, top: Int, bottom: Int) -> Bool {
  2 * (number * bottom - top).abs() <= bottom
}

// Whether this is all these tallies' letters over all their time.
pub spec fn is_speed_of(speed: Int?, tallies: [Tally]) -> Bool {
  (letters, ms) = (tallies.sum(tally => Int(tally.letters)), tallies.sum(tally => Int(tally.ms)))
  if speed is some(number) {
    letters > 0 and ms > 0 and is_nearest(number, letters * 60_000, ms)
  } else {
    letters == 0 or ms == 0
  }
}

// This is none if no letter was timed.
pub fn Tally.speed(self) -> Speed? {
  claim (result is none) == (@letters == 0 or @ms == 0)
  claim if result is some(speed) {
    is_nearest(speed.letters_a_minute, @letters * 60_000, @ms)
      and speed.is_unconfirmed == (@wrong_answers > 0)
  }

  if @letters == 0 { return none }
  letters_a_minute = try rounded_ratio(@letters * 60_000, @ms)
  Speed { letters_a_minute, is_unconfirmed: @wrong_answers > 0 }
}

pub fn Tally.percent_missed(self) -> Int? {
  claim (result is none) == (@found.is_empty() and @missed.is_empty())
  claim if result is some(rate) {
    is_nearest(rate, @missed.size * 100, @found.size + @missed.size)
  }

  percent(@missed.size, @targets())
}

// This speed, as a percentage of the other's.
pub fn Tally.pace_against(self, other: Tally) -> Int? {
  claim if @wrong_answers > 0 or other.wrong_answers > 0 { result is none }

  (speed, other_speed) = (try @speed(), try other.speed())
  if speed.is_unconfirmed or other_speed.is_unconfirmed { return none }
  percent(speed.letters_a_minute, other_speed.letters_a_minute)
}

pub fn percent(part: Int, whole: Int) -> Int? { rounded_ratio(part * 100, whole) }

fn rounded_ratio(top: Int, bottom: Int) -> Int? {
  if bottom == 0 { none } else { (top + bottom / 2) / bottom }
}
