// A text that has been laid out in lines, with its targets chosen.
import random { Rng }
import ./practice { Priorities }
import ./shapes { Direction, lopsided_letters }
import ./targets {
  Line, Pair, Side, Spot, are_apart, leave_no_room, match_where_possible, put_first, runs_forward,
}
import ./wrap { Columns, joined, wrap }

part proofs/tablet

const signs_per_pair = 30

// A short text is set in narrow lines so that it has a return line, but no narrower than this.
const fewest_columns = 8

pub type ReturnWay = Direction where it != :forward

// The room on a blank stone.
pub data Slab { columns: Columns, rows: Size } where rows >= 2

pub type Tablet {
  pub readonly lines: List<Line>,
  pub readonly pairs: List<Pair>,
  pub readonly return_way: ReturnWay,
  // These are as they were when the targets were chosen.
  pub readonly priorities: Priorities,
}
  // Each pair is one target in each direction, and no two share one, so the numbers are equal.
  claim every pair in @pairs { pair.fits(@lines) }
  claim every pair in @pairs { pair.forward.line % 2 == 0 and pair.back.line % 2 == 1 }
  claim are_apart(@pairs)
  claim match_where_possible(@pairs, @lines)
  claim put_first(@pairs, @priorities.practiced + @priorities.hardly_noticed, @lines)

// Carves as much of the start of `text` as fits.
pub fn Tablet.carve(
  text: [Char],
  slab: Slab,
  return_way: ReturnWay,
  priorities: Priorities,
  edit rng: Rng,
) -> Tablet {
  claim text.starts_with(joined(result.lines))
  claim text.is_empty() or not joined(result.lines).is_empty()
  claim result.pairs.size > 0 or leave_no_room([], result.lines)
  claim result.return_way == return_way
  claim result.priorities == priorities
  claim result.lines.size <= slab.rows + 1
  claim every line in result.lines { 1 <= line.size <= slab.columns }
  claim if lay_out(text, slab).size <= slab.rows { result.lines == lay_out(text, slab) }

  // Without a return line there would be nothing to find, and every text would be refused.
  claim text.size <= 8 or result.lines.size >= 2

  // Only a few letters are flipped, and fewer still only if no more can be paired.
  spec few = max(1, result.lines.sum(line => line.size) / 30)
  claim result.pairs.size == few
    or (result.pairs.size < few and leave_no_room(result.pairs, result.lines))

  // There's something to find whenever both directions have a letter that can be flipped.
  claim if result.can_flip_a_letter(:forward) and result.can_flip_a_letter(:back) {
    result.pairs.size > 0
  }

  lines = first_lines(text, slab)
  pairs = targets.choose(lines, pairs_wanted(lines), priorities, edit rng)
  tablet = Tablet { lines, pairs, return_way, priorities }
  proof flippable_letters_make_room(tablet)
  tablet
}

// The same lines, with their targets chosen afresh.
pub fn Tablet.retargeted(self, priorities: Priorities, edit rng: Rng) -> Tablet {
  claim result.lines == @lines and result.return_way == @return_way
  claim result.priorities == priorities

  spec few = max(1, @lines.sum(line => line.size) / 30)
  claim result.pairs.size == few
    or (result.pairs.size < few and leave_no_room(result.pairs, result.lines))

  pairs = targets.choose(@lines, pairs_wanted(@lines), priorities, edit rng)
  Tablet { ..self, pairs, priorities }
}

pub fn Tablet.mirrored(self) -> Tablet { Tablet { ..self, return_way: :mirrored } }

pub fn pairs_wanted(lines: [Line]) -> Size { max(1, lines.sum(line => line.size) / signs_per_pair) }

// All of a text's lines, however many tablets they take.
pub fn lay_out(text: [Char], slab: Slab) -> List<Line> {
  wrap(text, min(slab.columns, max(fewest_columns, text.size * 2 / 3)))
}

fn first_lines(text: [Char], slab: Slab) -> List<Line> {
  claim text.starts_with(joined(result))
  claim text.is_empty() or not joined(result).is_empty()

  var lines = lay_out(text, slab)

  // One line too many is squeezed in, since by itself it would have no line to be paired with.
  if lines.size > slab.rows + 1 { lines.truncate(slab.rows) }
  lines
}

pub fn Tablet.direction(self, line: Int) -> Direction {
  claim result == if line % 2 == 0 { Direction.forward } else { @return_way }

  if runs_forward(line) { :forward } else { @return_way }
}

pub fn Tablet.is_target(self, spot: Spot) -> Bool {
  // Nobody is ever asked to find a flip that can't be seen.
  claim if result { spot.is_on(@lines) and lopsided_letters.has(spot.sign) }
  claim result
    == (@pairs.map(pair => pair.forward).has(spot) or @pairs.map(pair => pair.back).has(spot))

  @pairs.any(pair => pair.forward == spot or pair.back == spot)
}

// A line's signs as they lie on the stone, from left to right.
pub fn Tablet.row(self, line: Int) -> List<Spot> {
  require 0 <= line < @lines.size
  claim never panics
  claim every spot: Spot {
    result.has(spot) == (spot.line == line and spot.is_on(@lines))
  }

  claim result.all_distinct(spot => spot)

  // The first line is read from the left, the second from the right, and so on.
  spec signs = result.map(spot => spot.sign)
  claim @lines[line] == if line % 2 == 0 { signs } else { signs.reversed() }

  size = @lines[line].size
  spots = List.filled_by(size, column => {
    index = if @direction(line) == :forward { column } else { size - 1 - column }
    Spot { line, index, sign: @lines[line][index] }
  })

  prove every spot: Spot {
    if spot.line == line and spot.is_on(@lines) {
      spots[if line % 2 == 0 { spot.index } else { size - 1 - spot.index }] == spot
    }
  }

  spots
}

// The signs that are drawn on one side's lines above `end`.
pub spec fn Tablet.signs_above(self, end: Int, side: Side) -> [Spot] {
  if not 0 < end <= @lines.size { return [] }
  line = end - 1
  @signs_above(line, side) + if side.has_line(line) { @row(line) } else { [] }
}

pub spec fn Tablet.signs(self, side: Side) -> [Spot] { @signs_above(@lines.size, side) }

pub spec fn Tablet.targets(self, side: Side) -> [Spot] {
  @signs(side).filter(spot => @is_target(spot))
}

pub spec fn Tablet.can_flip_a_letter(self, side: Side) -> Bool {
  any spot in @signs(side) { lopsided_letters.has(spot.sign) }
}

pub spec fn uses(spots: [Spot], letter: Char) -> Int { spots.count(spot => spot.sign == letter) }

// The next two rules count what the page draws and scores, which is `row` and `is_target`.
pub proof fn directions_get_equal_numbers(tablet: Tablet) {
  claim tablet.targets(:forward).size == tablet.pairs.size
  claim tablet.targets(:back).size == tablet.pairs.size

  targets_are_the_pairs(tablet)
}

// Either both directions have the same letters as targets, or every match in the text is used.
pub proof fn letters_match_where_the_text_allows(tablet: Tablet) {
  spec (forward, back) = (tablet.targets(:forward), tablet.targets(:back))
  claim (every letter: Char { uses(forward, letter) == uses(back, letter) })
    or every letter in lopsided_letters {
      min(uses(forward, letter), uses(back, letter))
        == min(uses(tablet.signs(:forward), letter), uses(tablet.signs(:back), letter))
    }

  if every pair in tablet.pairs { pair.is_matched() } {
    prove every letter: Char { uses(forward, letter) == uses(back, letter) } by {
      letter_is_even(tablet, letter)
    }
  } else {
    prove every letter in lopsided_letters {
      min(uses(forward, letter), uses(back, letter))
        == min(uses(tablet.signs(:forward), letter), uses(tablet.signs(:back), letter))
    } by {
      letter_is_used_up(tablet, letter)
    }
  }
}

// A hardly noticed letter that could be matched is never passed over for a letter that's neither
// typed nor hardly noticed.
pub proof fn no_hardly_noticed_letter_is_passed_over(tablet: Tablet, letter: Char, possible: Pair) {
  require tablet.priorities.hardly_noticed.has(letter)
  require possible.fits(tablet.lines), possible.is_of(letter)
  claim (any pair in tablet.pairs { pair.is_of(letter) }) or every pair in tablet.pairs {
    every sign in [pair.forward.sign, pair.back.sign] {
      tablet.priorities.practiced.has(sign) or tablet.priorities.hardly_noticed.has(sign)
    }
  }
}
