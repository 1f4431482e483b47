// How a sign looks on a line that runs each way, whether it faces with that line or against it.
import json { Json }
import ./alphabet { Point, Stroke, is_flippable }

// A forward line runs left to right. The other two run right to left.
pub table Direction | label: Str {
  forward           | "Forward"
  mirrored          | "Mirrored"
  inverted          | "Upside down"
}

pub Direction is Json

// An inverted line is a forward one that has been given half a turn. On any line, a flipped sign
// has its left and right swapped.
pub fn shape(sign: Char, direction: Direction, is_flipped: Bool) -> List<Stroke> {
  across = if (direction == :forward) == is_flipped { -1 } else { 1 }
  down = if direction == :inverted { -1 } else { 1 }
  alphabet.strokes(sign).map(stroke => stroke.map(((x, y)) => (x * across, y * down)))
}

// A shape as the `d` of an SVG path.
pub fn outline(strokes: [Stroke]) -> Text {
  strokes.map(stroke => "M" + stroke.map(((x, y)) => "{x} {y}").join("L")).join("")
}

// A shape's straight cuts, in an order that doesn't depend on how the chisel went round it.
fn cuts(strokes: [Stroke]) -> List<(Point, Point)> {
  var found = List<(Point, Point)>()
  for stroke in strokes {
    for i in 1..stroke.size {
      (from, to) = (stroke[i - 1], stroke[i])
      found.push(if from < to { (from, to) } else { (to, from) })
    }
  }

  found.sorted()
}

fn shows_flip(sign: Char) -> Bool {
  Direction.all.all(way => cuts(shape(sign, way, true)) != cuts(shape(sign, way, false)))
}

// The letters that look different when flipped, on any line. The build finds them from the strokes.
pub const lopsided_letters = "ABCDEFGHIJKLMNOPQRSTUVWXYZ".char_list().filter(shows_flip)

claim every sign: Char { is_flippable(sign) == lopsided_letters.has(sign) }
