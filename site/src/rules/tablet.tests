import ./accept { to_text }
import ./helpers { carved }
import ./passage { Passage }

const wide = Slab { columns: 24, rows: 6 }
const flippable = "BCDEFGJKLNPQRSZ".char_list()

fn rows(tablet: Tablet) -> List<Text> {
  List.filled_by(tablet.lines.size, line => to_text(tablet.row(line).map(spot => spot.sign)))
}

expect rows(carved("THE OX TURNS BACK")) == ["THE OX ", " SNRUT", "BACK"]
expect rows(carved("FIRST SECOND THIRD FOURTH FIFTH")).size == 5
expect rows(carved("FIRST SECOND THIRD FOURTH FIFTH SIXTH")).size == 4

test "every other line runs the tablet's return way" {
  tablet = carved("FIRST SECOND THIRD FOURTH", return_way: :inverted)
  expect [0, 1, 2, 3].map(line => tablet.direction(line))
    == [:forward, :inverted, :forward, :inverted]
}

test "a text that would fit on one line still gets a return line" {
  var rng = random.new(1)
  tablet = Tablet.carve("HELLO OLD FRIEND".char_list(), wide, :mirrored, Priorities {}, edit rng)
  expect rows(tablet) == ["HELLO OLD ", "DNEIRF"]
  expect tablet.pairs.size == 1
}

// Counts the targets in the rows that are drawn, without looking at the pairs.
fn check_targets(tablet: Tablet) {
  var forward = List<Spot>(), back = List<Spot>()
  for line in 0..tablet.lines.size {
    if line % 2 == 0 { forward += tablet.row(line) } else { back += tablet.row(line) }
  }

  forward_targets = forward.filter(spot => tablet.is_target(spot))
  back_targets = back.filter(spot => tablet.is_target(spot))
  expect forward_targets.size == back_targets.size

  // There's a pair for every 30 signs, as far as the letters go.
  room = min(
    forward.count(spot => flippable.has(spot.sign)),
    back.count(spot => flippable.has(spot.sign)),
  )
  expect back_targets.size == min(room, max(1, (forward.size + back.size) / 30))
  expect matches(forward_targets, back_targets) == min(back_targets.size, matches(forward, back))
}

fn matches(a: [Spot], b: [Spot]) -> Int {
  flippable.sum(letter => {
    min(a.count(spot => spot.sign == letter), b.count(spot => spot.sign == letter))
  })
}

test "any text is carved whole, on tablets that treat both directions alike" (
  picks: List<u8>,
  seed: Int,
) {
  var rng = random.new(seed)
  choices = picks.map(pick => "  AOT7.BEEJLNQRSZ".char_list()[pick % 17]) + ['E']
  whole = List.filled_by(rng.below(300), _ => choices[rng.below(choices.size)])
  var text = Passage { signs: whole }, read_back = ""
  while not text.signs.is_empty() {
    tablet =
      Tablet.carve(text.signs, wide, :inverted, Priorities { hardly_noticed: ['Q'] }, edit rng)
    text = text.after(tablet.lines)
    check_targets(tablet)
    for line, row in rows(tablet) {
      read_back += if line % 2 == 0 { row } else { to_text(row.char_list().reversed()) }
    }
  }

  expect read_back == to_text(whole)
}

test "whatever is practiced, a tablet has as many targets, and treats both directions alike" (
  seed: Int,
) {
  var rng = random.new(seed)
  signs = rng.sample("  AOT7.BEEJLNQRSZ".char_list(), 1 + rng.below(17))
  text = List.filled_by(1 + rng.below(150), _ => signs[rng.below(signs.size)])
  practiced = rng.sample("ABEJQZ".char_list(), 1 + rng.below(3))
  priorities = Priorities { practiced, hardly_noticed: ['Q'] }
  check_targets(Tablet.carve(text, wide, :mirrored, priorities, edit rng))
}
