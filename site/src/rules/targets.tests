fn chosen_in(
  text: Str,
  wanted: Size,
  seed: Int,
  hardly_noticed: Str = "",
  practiced: Str = "",
) -> List<Pair> {
  var rng = random.new(seed)
  lines = text.lines().map(line => line.char_list())
  priorities = Priorities {
    practiced: practiced.char_list(),
    hardly_noticed: hardly_noticed.char_list(),
  }

  choose(lines, wanted, priorities, edit rng)
}

fn letters(pairs: [Pair]) -> List<Text> {
  pairs.map(pair => "{pair.forward.sign}{pair.back.sign}").sorted()
}

test "every match is used before two different letters are paired" {
  seed = each(0..20)
  expect letters(chosen_in("BED\nREEF", 1, seed)) == ["EE"]
  expect letters(chosen_in("BE\nER", 5, seed)) == ["BR", "EE"]
  expect letters(chosen_in("EEEB\nREEE", 3, seed)) == ["EE", "EE", "EE"]
}

test "nothing is chosen unless both directions have a flippable letter" {
  text = each("", "BRED", "BRED\nMOUTH 2379?", "WAIT\nBRED\nYOU")
  expect chosen_in(text, 4, 1).is_empty()
}

test "a hardly noticed letter comes first, but not at the cost of a match" {
  seed = each(0..20)
  expect letters(chosen_in("BRED\nDREB", 1, seed, hardly_noticed: "R")) == ["RR"]
  expect letters(chosen_in("RED\nDOG", 1, seed, hardly_noticed: "R")) == ["DD"]
}

test "a hardly noticed letter is the first to be a target again" {
  text = "L..E\nL..E\nL..E\nL..E"
  expect letters(chosen_in(text, 3, each(0..20), hardly_noticed: "L")) == ["EE", "LL", "LL"]
}

test "with no match, a hardly noticed letter wins on a forward line, and not on a return line" {
  pairs = List.filled_by(20, seed => chosen_in("LZ\nFG", 1, seed, hardly_noticed: "LG")[0])
  expect Set.of(letters(pairs)).keys() == ["LF", "LG"]
}

test "a common letter doesn't crowd out a rare one" {
  expect letters(chosen_in("E..E..E..Q\nE..E..Q..E", 2, each(0..20))) == ["EE", "QQ"]
}

test "targets keep clear of each other if they can" {
  expect letters(chosen_in("BC...D\nBC...D", 2, each(0..20))).has("DD")
}

test "any letter and any place can be chosen" {
  places = List.filled_by(80, seed => chosen_in("BEEF\nFEB", 1, seed)[0].forward.index)
  expect Set.of(places).size == 4
}

test "practiced letters come first, in their order, even side by side" {
  seed = each(0..20)
  expect letters(chosen_in("PL..G..R\nPL..G..R", 2, seed, hardly_noticed: "R", practiced: "PLG"))
    == ["LL", "PP"]
}

test "a practiced letter gets one pair, and hardly noticed letters get the room that's left" {
  seed = each(0..20)
  expect letters(chosen_in("E..E..R..D\nE..E..R..D", 2, seed, hardly_noticed: "R", practiced: "E"))
    == ["EE", "RR"]
}

test "a practiced letter that's symmetric, absent or in one direction leaves its room to the next" {
  (seed, first) = (each(0..20), each("A", "Z", "Q"))
  expect letters(chosen_in("QABRED\nDREBA", 1, seed, practiced: "{first}B")) == ["BB"]
}

test "once the matches run out, practiced letters come first on both sides" {
  seed = each(0..20)
  expect letters(chosen_in("BEDQ\nRENZ", 2, seed, hardly_noticed: "B", practiced: "ZNQ"))
    == ["EE", "QZ"]
}

// Every way to pick `count` of these signs.
fn picks(signs: [Char], count: Int) -> List<List<Char>> {
  if count == 0 { return [[]] }
  if signs.is_empty() { return [] }
  picks(signs[1..], count - 1).map(rest => rest + [signs[0]]) + picks(signs[1..], count)
}

fn matches(a: [Char], b: [Char]) -> Int {
  Set.of(a).keys().sum(letter => min(a.count(it => it == letter), b.count(it => it == letter)))
}

test "no fair choice of targets does better by the practiced letters" (seed: Int) {
  var rng = random.new(seed)
  signs = "ABEJQZ".char_list()
  lines = List.filled_by(2, _ => List.filled_by(rng.below(6), _ => signs[rng.below(signs.size)]))
  (wanted, practiced) = (1 + rng.below(3), rng.sample(signs, rng.below(4)))
  (forward, back) = (lines[0].filter(it => it != 'A'), lines[1].filter(it => it != 'A'))
  count = min(wanted, min(forward.size, back.size))

  // Which of the letters each fair choice flips. The greatest is the best for those typed first.
  var outcomes = List<List<Bool>>()
  for first in picks(forward, count) {
    for second in picks(back, count) {
      if matches(first, second) < min(count, matches(forward, back)) { continue }
      outcomes.push(practiced.map(letter => first.has(letter) or second.has(letter)))
    }
  }

  chosen = choose(lines, wanted, Priorities { practiced, hardly_noticed: ['E'] }, edit rng)
  flipped = chosen.flat_map(pair => [pair.forward.sign, pair.back.sign])
  expect chosen.size == count and outcomes.max() == practiced.map(letter => flipped.has(letter))
}

test "the first pairs go to the practiced letters, and then to hardly noticed ones" (seed: Int) {
  var rng = random.new(seed)
  signs = "ABEJQZLP".char_list()
  lines = List.filled_by(4, _ => List.filled_by(rng.below(8), _ => signs[rng.below(signs.size)]))
  (practiced, hardly_noticed) = (rng.sample(signs, rng.below(4)), rng.sample(signs, rng.below(6)))
  (wanted, forward, back) = (1 + rng.below(5), lines[0] + lines[2], lines[1] + lines[3])
  due = Set.of(practiced + hardly_noticed)
    .keys()
    .filter(letter => letter != 'A' and forward.has(letter) and back.has(letter))

  chosen = letters(choose(lines, wanted, Priorities { practiced, hardly_noticed }, edit rng))
  expect due.first_items(wanted).all(letter => chosen.has("{letter}{letter}"))
}
