fn chosen_in(text: Str, wanted: Size, seed: Int, favored: Str = "") -> List<Pair> {
  var rng = random.new(seed)
  choose(text.lines().map(line => line.char_list()), wanted, favored.char_list(), edit rng)
}

fn letters(pairs: [Pair]) -> List<Text> {
  pairs.map(pair => "{pair.forward.sign}{pair.back.sign}").sorted()
}

test "every match is used before two different letters are paired" {
  seed = each(0..20)
  expect letters(chosen_in("BED\nREEF", 1, seed)) == ["EE"]
  expect letters(chosen_in("BE\nER", 5, seed)) == ["BR", "EE"]
  expect letters(chosen_in("EEEB\nREEE", 3, seed)) == ["EE", "EE", "EE"]
}

test "nothing is chosen unless both directions have a flippable letter" {
  text = each("", "BRED", "BRED\nMOUTH 2379?", "WAIT\nBRED\nYOU")
  expect chosen_in(text, 4, 1).is_empty()
}

test "a favored letter comes first, but not at the cost of a match" {
  seed = each(0..20)
  expect letters(chosen_in("BRED\nDREB", 1, seed, favored: "R")) == ["RR"]
  expect letters(chosen_in("RED\nDOG", 1, seed, favored: "R")) == ["DD"]
}

test "a common letter doesn't crowd out a rare one" {
  expect letters(chosen_in("E..E..E..Q\nE..E..Q..E", 2, each(0..20))) == ["EE", "QQ"]
}

test "targets keep clear of each other if they can" {
  expect letters(chosen_in("BC...D\nBC...D", 2, each(0..20))).has("DD")
}

test "any letter and any place can be chosen" {
  places = List.filled_by(80, seed => chosen_in("BEEF\nFEB", 1, seed)[0].forward.index)
  expect Set.of(places).size == 4
}
