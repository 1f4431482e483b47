import ./accept { accept, to_text }
import ./practice { Priorities }
import ./tablet { Tablet }

test "made-up sentences fill one tablet, and have several matched pairs of targets" {
  slab = each(Slab { columns: 24, rows: 6 }, Slab { columns: 14, rows: 10 })
  var rng = random.new(each(0..40))
  text = compose(slab, [], edit rng)
  expect accept(to_text(text)).signs == text
  expect text.last() is some('.' | '?' | '!')

  tablet = Tablet.carve(text, slab, :mirrored, Priorities {}, edit rng)
  expect tablet.lines.flatten() == text and tablet.lines.size == slab.rows
  expect 3 <= tablet.pairs.size <= 4 and tablet.pairs.all(pair => pair.is_matched())
}

test "a made-up tablet's directions have the same number of letters, to within three" (seed: Int) {
  slab = each(Slab { columns: 24, rows: 6 }, Slab { columns: 14, rows: 10 })
  var rng = random.new(seed)
  practiced = rng.sample("ABCDEFGHIJKLMNOPQRSTUVWXYZ".char_list(), rng.below(4))
  text = compose(slab, practiced, edit rng)
  var letters = [0, 0]
  tablet = Tablet.carve(text, slab, :mirrored, Priorities { practiced }, edit rng)
  for line in 0..tablet.lines.size {
    letters[line % 2] += tablet.row(line).count(spot => spot.sign is 'A'..='Z')
  }

  expect (letters[0] - letters[1]).abs() <= 3
}

test "a phrase is repeated only when all have been used" {
  var rng = random.new(each(0..10))
  expect pick(["OX", "KING", "QUAIL"], "THE OX AND THE QUAIL", edit rng) == "KING"
  expect pick(["OX"], "THE OX", edit rng) == "OX"
}

test "the vocabulary is just the words that the sentences use" {
  var rng = random.new(1), used = Set<Word>()
  for _ in 0..500 {
    used.extend(whole_words(sentence("", edit rng).char_list(), Cuts {}))
  }

  expect used.keys().sorted() == vocabulary.sorted()
}

test "any three letters are all on a made-up tablet, and flipped both ways if they can be" {
  set_time_limit(120s)
  slab = each(Slab { columns: 24, rows: 6 }, Slab { columns: 14, rows: 10 })
  letters = "ABCDEFGHIJKLMNOPQRSTUVWXYZ".char_list()
  first = each(0..24)
  var rng = random.new(first)
  for second in first + 1..26 {
    for third in second + 1..26 {
      practiced: List<Char> = [letters[first], letters[second], letters[third]]
      text = compose(slab, practiced, edit rng)
      priorities = Priorities { practiced, hardly_noticed: ['E', 'R'] }
      tablet = Tablet.carve(text, slab, :mirrored, priorities, edit rng)
      expect tablet.lines.flatten() == text and tablet.lines.size == slab.rows
      for letter in practiced {
        expect tablet.lines.flatten().has(letter)
        expect tablet.pairs.any(pair => pair.forward.sign == letter and pair.back.sign == letter)
          == not "AHIMOTUVWXY".char_list().has(letter)
      }
    }
  }
}
