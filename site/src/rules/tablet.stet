// A text that has been laid out in lines, with its targets chosen.
import random { Rng }
import ./shapes { Direction, lopsided_letters }
import ./targets { Line, Pair, Spot, are_apart, leave_no_room, match_where_possible, runs_forward }
import ./wrap { Columns, joined, wrap }

const signs_per_pair = 30

// A short text is set in narrow lines so that it has a return line, but no narrower than this.
const fewest_columns = 8

pub type ReturnWay = Direction where it != :forward

// The room on a blank stone.
pub data Slab { columns: Columns, rows: Size } where rows >= 2

pub type Tablet {
  pub readonly lines: List<Line>,
  pub readonly pairs: List<Pair>,
  pub readonly return_way: ReturnWay,
}
  // Each pair is one target in each direction, and no two share one, so the numbers are equal.
  claim every pair in @pairs { pair.fits(@lines) }
  claim every pair in @pairs { pair.forward.line % 2 == 0 and pair.back.line % 2 == 1 }
  claim are_apart(@pairs)
  claim match_where_possible(@pairs, @lines)

// Carves the start of `text`, and leaves in it what's left for the next tablet.
pub fn Tablet.carve(
  edit text: List<Char>,
  slab: Slab,
  return_way: ReturnWay,
  favored: [Char],
  edit rng: Rng,
) -> Tablet {
  claim joined(result.lines) + text == old text
  claim (old text).is_empty() or text.size < (old text).size
  claim result.pairs.size > 0 or leave_no_room([], result.lines)

  lines = take_lines(edit text, slab)
  wanted = max(1, lines.sum(line => line.size) / signs_per_pair)
  pairs = targets.choose(lines, wanted, favored, edit rng)
  Tablet { lines, pairs, return_way }
}

fn take_lines(edit text: List<Char>, slab: Slab) -> List<Line> {
  claim joined(result) + text == old text
  claim (old text).is_empty() or text.size < (old text).size

  var lines = wrap(text, min(slab.columns, max(fewest_columns, text.size * 2 / 3)))

  // One line too many is squeezed in, since by itself it would have no line to be paired with.
  rows = if lines.size <= slab.rows + 1 { lines.size } else { slab.rows }
  text = lines.split_off(rows).flatten()
  lines
}

pub fn Tablet.direction(self, line: Int) -> Direction {
  if runs_forward(line) { :forward } else { @return_way }
}

pub fn Tablet.is_target(self, spot: Spot) -> Bool {
  // Nobody is ever asked to find a flip that can't be seen.
  claim if result { spot.is_on(@lines) and lopsided_letters.has(spot.sign) }

  @pairs.any(pair => pair.forward == spot or pair.back == spot)
}

// A line's signs as they lie on the stone, from left to right.
pub fn Tablet.row(self, line: Int) -> List<Spot> {
  require 0 <= line < @lines.size
  claim every spot in result { spot.line == line and spot.is_on(@lines) }

  // The first line is read from the left, the second from the right, and so on.
  spec signs = result.map(spot => spot.sign)
  claim @lines[line] == if line % 2 == 0 { signs } else { signs.reversed() }

  size = @lines[line].size
  List.filled_by(size, column => {
    index = if @direction(line) == :forward { column } else { size - 1 - column }
    Spot { line, index, sign: @lines[line][index] }
  })
}
