const signs = "ABCDEFGHIJKLMNOPQRSTUVWXYZ0123456789 .,:;!?'\"-/()".char_list()

// Points that lie close together along every cut of a shape.
fn ink(strokes: [Stroke]) -> List<(F64, F64)> {
  cuts(strokes).flat_map(((from, to)) => List.filled_by(13, step => {
    part = F64(step) / 12.0
    (F64(from.0) + part * F64(to.0 - from.0), F64(from.1) + part * F64(to.1 - from.1))
  }))
}

fn farthest(points: [(F64, F64)], others: [(F64, F64)]) -> F64 {
  var widest = 0.0
  for (x, y) in points {
    var nearest = 99.0
    for (other_x, other_y) in others { nearest = min(nearest, (x - other_x).hypot(y - other_y)) }
    widest = max(widest, nearest)
  }

  widest
}

// How far some part of one shape lies from all of the other. A groove is about 1.2 wide.
fn gap(a: [Stroke], b: [Stroke]) -> F64 { max(farthest(ink(a), ink(b)), farthest(ink(b), ink(a))) }

test "the alphabet has these signs, and no others in ASCII" {
  sign = Char(u8(each(0..128)))
  expect alphabet.is_sign(sign) == signs.has(sign)
}

test "an L is drawn each way round" {
  expect outline(shape('L', :forward, false)) == "M-3 -6L-3 6L3 6"
  expect outline(shape('L', :forward, true)) == "M3 -6L3 6L-3 6"
  expect outline(shape('L', :mirrored, false)) == "M3 -6L3 6L-3 6"
  expect outline(shape('L', :mirrored, true)) == "M-3 -6L-3 6L3 6"
  expect outline(shape('L', :inverted, false)) == "M3 6L3 -6L-3 -6"
  expect outline(shape('L', :inverted, true)) == "M-3 6L-3 -6L3 -6"
}

expect outline(shape('T', :forward, false)) == "M-4 -6L4 -6M0 -6L0 6"

test "a flipped letter is more than a groove's width from every sign, itself included" {
  for letter in signs.filter(is_flippable) {
    flipped = shape(letter, :forward, true)
    expect (letter, signs.filter(other => gap(flipped, shape(other, :forward, false)) < 1.5))
      == (letter, [])
  }
}

test "no sign can be taken for another" {
  for i, sign in signs {
    drawn = shape(sign, :forward, false)
    expect (sign, signs[..i].filter(other => gap(drawn, shape(other, :forward, false)) < 0.9))
      == (sign, [])
  }
}

// A letter that was drawn backward would be backward on every line, and its targets would look
// right. Each of these points is on the printed letter, and not on its mirror image.
test "each letter that can be flipped faces as it does in print" {
  stem_on_the_left = "BDEFKLPR".char_list().map(letter => (letter, (-3.0, 5.0)))
  others = [
    ('C', (-4.0, 0.0)), ('G', (-4.0, -1.0)), ('J', (3.0, -5.0)), ('N', (-1.5, -3.0)),
    ('Q', (4.0, 7.0)), ('S', (-3.0, -2.0)), ('Z', (2.0, -3.0)),
  ]
  telltales = stem_on_the_left + others.list()
  expect telltales.map(((letter, _)) => letter).sorted() == lopsided_letters
  for (letter, point) in telltales {
    upright = farthest([point], ink(shape(letter, :forward, false)))
    flipped = farthest([point], ink(shape(letter, :forward, true)))
    expect (letter, upright < flipped) == (letter, true)
  }
}

fn scan_line(sign: Char, y: Int) -> Text {
  points = ink(shape(sign, :forward, false))
  is_inked = List.filled_by(9, x => farthest([(F64(x - 4), F64(y))], points) < 0.55)
  is_inked.map(is_on => if is_on { "#" } else { " " }).join("")
}

// A few signs side by side, each under its name.
fn sketch(row: [Char]) -> Text {
  var lines: List<Text> = [row.map(sign => "    {sign}    ").join("  ")]
  for y in -7..=7 { lines.push(row.map(sign => scan_line(sign, y)).join("  ")) }
  lines.map(line => line.trim_end() + "\n").join("")
}

// The page tests know a sign by the alphabet's own strokes, so they'd miss an M that's drawn as a
// W. Only a person can see that, so look at the picture whenever you change it.
const picture: Str = embed "alphabet.txt"

expect signs.chunks(9).map(sketch).join("") == picture
