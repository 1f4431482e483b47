// Chooses the letters that will face against their line. They're chosen in pairs, one from a
// forward line and one from a return line, so that the two directions can be compared fairly.
import random { Rng }
import ./alphabet { is_flippable }
import ./practice { Priorities }
import ./shapes { lopsided_letters }

// A line's signs, in the order that they're read.
pub type Line = List<Char>

// A sign's place on a tablet. Its index counts from where its line starts to be read.
pub data Spot { line: Int, index: Int, sign: Char }

pub data Pair { forward: Spot, back: Spot }

// A tablet's forward lines, or its return lines, whichever way up those are.
pub type Side = forward | back

pub fn Side.other(self) -> Side {
  claim result != self

  if self == :forward { :back } else { :forward }
}

pub spec fn Side.has_line(self, line: Int) -> Bool { (line % 2 == 0) == (self == :forward) }

pub fn runs_forward(line: Int) -> Bool { line % 2 == 0 }

pub fn side_of(line: Int) -> Side {
  if runs_forward(line) { :forward } else { :back }
}

pub fn Spot.is_on(self, lines: [Line]) -> Bool {
  0 <= @line < lines.size and 0 <= @index < lines[@line].size and lines[@line][@index] == @sign
}

pub fn Spot.can_be_target(self, lines: [Line]) -> Bool { @is_on(lines) and is_flippable(@sign) }

pub fn Pair.fits(self, lines: [Line]) -> Bool {
  @forward.can_be_target(lines)
    and runs_forward(@forward.line)
    and @back.can_be_target(lines)
    and not runs_forward(@back.line)
}

pub fn Pair.is_matched(self) -> Bool { @forward.sign == @back.sign }

pub fn Pair.has(self, letter: Char) -> Bool { @forward.sign == letter or @back.sign == letter }

pub fn Pair.overlaps(self, other: Pair) -> Bool { @forward == other.forward or @back == other.back }

pub spec fn are_apart(pairs: [Pair]) -> Bool {
  every later in 0..pairs.size {
    every earlier in 0..later {
      pairs[earlier].forward != pairs[later].forward and pairs[earlier].back != pairs[later].back
    }
  }
}

// Two different letters are paired only when the matched pairs have used up every match there is.
pub spec fn match_where_possible(pairs: [Pair], lines: [Line]) -> Bool {
  (every pair in pairs { pair.is_matched() }) or every other: Pair {
    if other.fits(lines) and other.is_matched() {
      any pair in pairs { pair.is_matched() and pair.overlaps(other) }
    }
  }
}

pub spec fn leave_no_room(pairs: [Pair], lines: [Line]) -> Bool {
  every other: Pair {
    if other.fits(lines) {
      any pair in pairs { pair.overlaps(other) }
    }
  }
}

pub spec fn Pair.is_of(self, letter: Char) -> Bool {
  @forward.sign == letter and @back.sign == letter
}

// Each pair is of one of these letters, and no two are of the same.
pub spec fn are_one_each(pairs: [Pair], letters: [Char]) -> Bool {
  (every pair in pairs { pair.is_matched() and letters.has(pair.forward.sign) })
    and pairs.all_distinct(pair => pair.forward.sign)
}

// Each of these letters that can be flipped in both directions is, unless those before it took all
// the room.
pub spec fn put_first(pairs: [Pair], letters: [Char], lines: [Line]) -> Bool {
  every at, letter in letters {
    every other: Pair {
      if other.fits(lines) and other.is_of(letter) {
        (any pair in pairs { pair.is_of(letter) })
          or ((every pair in pairs { not pair.has(letter) }) and are_one_each(pairs, letters[..at]))
      }
    }
  }
}

// The practiced letters get a pair each, and then the hardly noticed ones do. Neither is ever
// chosen at the cost of a match.
pub fn choose(lines: [Line], wanted: Size, priorities: Priorities, edit rng: Rng) -> List<Pair> {
  claim every pair in result { pair.fits(lines) }
  claim are_apart(result)
  claim match_where_possible(result, lines)
  claim put_first(result, priorities.practiced + priorities.hardly_noticed, lines)
  claim result.size == wanted or (result.size < wanted and leave_no_room(result, lines))

  tie_order = order_for_ties(priorities, edit rng)
  var open = possible_pairs(lines), chosen = List<Pair>()
  while chosen.size < wanted {
    invariant every other: Pair {
      open.has(other) == (other.fits(lines) and every pair in chosen { not pair.overlaps(other) })
    }

    pair = best_of(open, chosen, priorities, tie_order, edit rng) else break
    open = open.filter(other => not pair.overlaps(other))
    chosen.push(pair)
  }

  chosen
}

// Which forward letter wins when pairs are otherwise as good. `most_wanted` gives a hardly noticed
// letter only its first matched pair. Coming first here also makes it the first to be a target
// again, and the first to be the forward target of an unmatched pair. The other letters follow at
// random, which gives a Q as good a chance as an E.
fn order_for_ties(priorities: Priorities, edit rng: Rng) -> List<Char> {
  priorities.hardly_noticed + rng.sample(lopsided_letters, lopsided_letters.size)
}

fn flippable_spots(lines: [Line]) -> List<Spot> {
  claim every spot: Spot { result.has(spot) == spot.can_be_target(lines) }

  var spots = List<Spot>()
  for line, signs in lines {
    for index, sign in signs {
      if is_flippable(sign) { spots.push(Spot { line, index, sign }) }
    }
  }

  spots
}

fn possible_pairs(lines: [Line]) -> List<Pair> {
  claim every pair: Pair { result.has(pair) == pair.fits(lines) }

  spots = flippable_spots(lines)
  var pairs = List<Pair>()
  for i, forward in spots {
    for j, back in spots {
      invariant every pair: Pair {
        pairs.has(pair)
          == (pair.fits(lines)
            and (spots[..i].has(pair.forward)
              or (pair.forward == forward and spots[..j].has(pair.back))))
      }

      if runs_forward(forward.line) and not runs_forward(back.line) {
        pairs.push(Pair { forward, back })
      }
    }
  }

  pairs
}

fn best_of(
  open: [Pair],
  chosen: [Pair],
  priorities: Priorities,
  tie_order: [Char],
  edit rng: Rng,
) -> Pair? {
  claim (result is none) == open.is_empty()
  claim if result is some(best) {
    open.has(best) and (best.is_matched() or every pair in open { not pair.is_matched() })
  }

  spec letters = priorities.practiced + priorities.hardly_noticed
  claim every at, letter in letters {
    if result is some(best)
        and (any pair in open { pair.is_of(letter) })
        and every pair in chosen { not pair.has(letter) } {
      letters[..at + 1].has(best.forward.sign)
        and every pair in chosen { not pair.has(best.forward.sign) }
    }
  }

  matched = open.filter(pair => pair.is_matched())
  var pool = if matched.is_empty() {
    most_wanted(open, chosen, priorities.practiced)
  } else {
    most_wanted(matched, chosen, priorities.practiced + priorities.hardly_noticed)
  }

  rng.shuffle(edit pool)
  pool.min_by(pair => dullness(pair, chosen, tie_order))
}

// The pairs that have the first of these letters that isn't yet a target, or all of them if none
// does. An unmatched pair can serve two letters, so a later one may narrow them again.
fn most_wanted(pairs: [Pair], chosen: [Pair], letters: [Char]) -> List<Pair> {
  claim result.is_empty() == pairs.is_empty() and every pair in result { pairs.has(pair) }
  claim every at, letter in letters {
    if not has_letter(chosen, letter) and has_letter(pairs, letter) {
      any first in letters[..at + 1] {
        not has_letter(chosen, first) and every pair in result { pair.has(first) }
      }
    }
  }

  var pool = pairs.list()
  for at, letter in letters {
    invariant pool == pairs or any first in letters[..at] {
      not has_letter(chosen, first) and every pair in pool { pair.has(first) }
    }

    if not has_letter(chosen, letter) and has_letter(pool, letter) {
      pool = pool.filter(pair => pair.has(letter))
    }
  }

  pool
}

fn has_letter(pairs: [Pair], letter: Char) -> Bool { pairs.any(pair => pair.has(letter)) }

// A good pair is clear of the other targets, and tries a letter that they haven't.
fn dullness(pair: Pair, chosen: [Pair], tie_order: [Char]) -> (Bool, Int, Int) {
  is_crowded = crowds(pair.forward, chosen.map(other => other.forward))
    or crowds(pair.back, chosen.map(other => other.back))
  repeats = chosen.count(other => other.forward.sign == pair.forward.sign)
  (is_crowded, repeats, tie_order.find(pair.forward.sign) else tie_order.size)
}

// A line may have two targets while another has none. If they were spread evenly, a player could
// stop reading at the first.
fn crowds(spot: Spot, others: [Spot]) -> Bool {
  same_line = others.filter(other => other.line == spot.line)
  same_line.size >= 2 or same_line.any(other => (other.index - spot.index).abs() < 3)
}
