import json { Json }

// How the reading of some lines went.
pub data Tally {
  // The letters and digits on the lines that were timed, and how long those lines took. Spaces and
  // punctuation don't count.
  letters: Size = 0,
  ms: Size = 0,
  found: List<Char> = [],
  missed: List<Char> = [],
  false_taps: Size = 0,
}

pub Tally is Json

pub spec fn is_total(whole: Tally, parts: [Tally]) -> Bool {
  whole.letters == parts.sum(part => Int(part.letters))
    and whole.ms == parts.sum(part => Int(part.ms))
    and whole.found == parts.flat_map(part => part.found)
    and whole.missed == parts.flat_map(part => part.missed)
    and whole.false_taps == parts.sum(part => Int(part.false_taps))
}

pub fn total(tallies: [Tally]) -> Tally {
  Tally {
    letters: tallies.sum(tally => Int(tally.letters)),
    ms: tallies.sum(tally => Int(tally.ms)),
    found: tallies.flat_map(tally => tally.found),
    missed: tallies.flat_map(tally => tally.missed),
    false_taps: tallies.sum(tally => Int(tally.false_taps)),
  }
}

pub fn Tally.targets(self) -> Int { @found.size + @missed.size }

// Whether no whole number is closer to `top / bottom`.
pub spec fn is_nearest(number: Int, top: Int, bottom: Int) -> Bool {
  2 * (number * bottom - top).abs() <= bottom
}

// In letters a minute, or none if no letter was timed.
pub fn Tally.speed(self) -> Int? {
  claim (result is none) == (@letters == 0 or @ms == 0)
  claim if result is some(speed) { is_nearest(speed, @letters * 60_000, @ms) }

  if @letters == 0 { none } else { rounded_ratio(@letters * 60_000, @ms) }
}

pub fn Tally.percent_missed(self) -> Int? {
  claim (result is none) == (@found.is_empty() and @missed.is_empty())
  claim if result is some(rate) {
    is_nearest(rate, @missed.size * 100, @found.size + @missed.size)
  }

  percent(@missed.size, @targets())
}

// This speed, as a percentage of the other's.
pub fn Tally.pace_against(self, other: Tally) -> Int? { percent(try @speed(), try other.speed()) }

pub fn percent(part: Int, whole: Int) -> Int? { rounded_ratio(part * 100, whole) }

fn rounded_ratio(top: Int, bottom: Int) -> Int? {
  if bottom == 0 { none } else { (top + bottom / 2) / bottom }
}
