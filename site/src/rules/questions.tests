import ./accept { to_text }
import ./practice { Priorities }
import ./tablet { Slab, Tablet }

const wide = Slab { columns: 24, rows: 6 }
const four_lines = "THE LAZY QUEEN BURIED SIX JARS OF FIGS. THE PROUD JUDGE SEIZED A BRONZE PLOW."

// The questions on a text's first tablet.
fn ask(
  text: Str,
  seed: Int,
  last_played: Str = "",
  starts_mid_word: Bool = false,
) -> List<Question> {
  var rng = random.new(seed)
  passage = Passage { signs: text.char_list(), starts_mid_word }
  tablet = Tablet.carve(passage.signs, wide, :mirrored, Priorities {}, edit rng)
  for_own_text(tablet.lines, passage, last_played.char_list(), edit rng)
}

fn right(questions: [Question]) -> List<Text> {
  questions.map(question => to_text(question.right.word)).sorted()
}

fn wrong(questions: [Question]) -> List<Text> {
  questions
    .flat_map(question => question.choices.filter(choice => choice != question.right.word))
    .map(word => to_text(word))
    .sorted()
}

test "each direction gets two questions, or one each, or none" {
  expect right(ask("LAZY QUEEN PLOWS FIGS", 1)) == ["FIGS", "LAZY", "PLOWS", "QUEEN"]
  expect ask("LAZY QUEEN PLOWS IT", 1).map(question => question.right.side.name).sorted()
    == ["back", "forward"]
  expect ask("PLOW, PLOWS", 1).is_empty() and ask("A TOWN, A MAN!", 1).is_empty()
}

// This fills a tablet, with PLOWMAN on its forward lines and MEADOWS on its return lines.
const meadows = "THE PLOWMAN AND HIS OX DUG UP THE BIG MEADOWS. ".repeat(3)
const crops = "PLOW, MEADOW, BARLEY, MILLET, ONIONS, GARLIC, LENTILS, TURNIPS."

test "wrong choices come from the unread rest, unless they're inside a word on the tablet" {
  questions = ask(meadows + crops, each(0..10))
  expect right(questions) == ["MEADOWS", "PLOWMAN"]
  expect wrong(questions) == ["BARLEY", "GARLIC", "LENTILS", "MILLET", "ONIONS", "TURNIPS"]
  expect wrong(questions[..1]).filter(word => word.size == 7) == ["LENTILS", "TURNIPS"]
}

test "the rest is used up before everyday words, however far it is in length" {
  offered =
    wrong(ask(meadows + "OATS, OATS, POMEGRANATES AND SUNFLOWERS, OR 6 OX-CARTS", each(0..10)))
  (far, near) = (offered.filter(word => word.size != 7), offered.filter(word => word.size == 7))
  expect far == ["OATS", "POMEGRANATES", "SUNFLOWERS"]
  expect near.size == 3 and near.all(word => everyday_words.has(word.char_list()))
}

test "no wrong choice was on the last tablet, even inside a longer word" {
  offered = wrong(ask(meadows + crops, each(0..10), last_played: "GARLICKY TURNIPS"))
  expect crops.words().list().count(crop => offered.any(word => crop.starts_with(word))) == 4
  expect not offered.has("GARLIC") and not offered.has("TURNIPS")
}

test "a direction offers as few of the last tablet's words as it can, and asks as many" (
  seed: Int,
) {
  var rng = random.new(seed)
  stock = "OX PLOW PLOWMAN FIGS JARS QUEEN KING BAKING RING SPRING".words().list()
  text = rng.sample(stock, 3 + rng.below(8)).join(" ")
  last = rng.sample(stock, rng.below(11)).join(" ")
  lines = Tablet.carve(text.char_list(), wide, :mirrored, Priorities {}, edit rng).lines
  questions = ask(text, seed, last_played: last)
  expect questions.size == ask(text, seed).size
  for side in Side.all {
    fresh = askable(lines, Cuts {}, side).count(word => not last.contains(to_text(word)))
    going = questions.filter(question => question.right.side == side)
    expect (right(going) + wrong(going)).count(word => last.contains(word))
      == max(0, going.size - fresh)
  }
}

test "a piece of a word that's broken across tablets is never offered" {
  seed = each(0..10)
  expect right(ask("SHARE PLOW AS WORLDS", seed, starts_mid_word: true)) == ["PLOW", "WORLDS"]

  // The sixth line is the first 24 letters of the long word.
  text = "THE PLOWMAN AND HIS OX DUG UP THE BIG MEADOWS. ".repeat(2)
    + "THE PLOWMAN AND HIS OX ANTIDISESTABLISHMENTARIANISM, AND SO ON AND SO ON AND ON"
  questions = ask(text, seed)
  expect right(questions) == ["MEADOWS", "PLOWMAN"] and not wrong(questions).has("NISM")
}

test "made-up tablets get four questions from their own vocabulary, with none from the last" {
  slab = each(wide, Slab { columns: 14, rows: 10 })
  var rng = random.new(each(0..5)), last = ""
  for _ in 0..20 {
    signs = sentences.compose(slab, [], edit rng)
    text = to_text(signs)
    lines = Tablet.carve(signs, slab, :mirrored, Priorities {}, edit rng).lines
    questions = for_made_up(lines, last.char_list(), edit rng)
    offered = right(questions) + wrong(questions)
    expect Set.of(offered).size == 16
    expect offered.all(word => sentences.vocabulary.has(word.char_list()))
    expect offered.filter(word => text.contains(word)) == right(questions)
    expect not wrong(questions).any(word => last.contains(word))
    last = text
  }
}

test "the words, their order, their places and the wrong choices are all left to chance" {
  var places = [0; 4], forward_at = [0; 4], asked = Map<Word, Int>(), offered = Set<Text>()
  for seed in 0..400 {
    questions = ask(four_lines, seed)
    offered.extend(wrong(questions))
    for number, question in questions {
      places[question.choices.find(question.right.word) else panic("no choice is right")] += 1
      if question.right.side == :forward { forward_at[number] += 1 }
      asked.get_or_insert(question.right.word, 0) += 1
    }
  }

  // Each bound is about three and a half standard deviations from the mean.
  expect places.all(count => 340 <= count <= 460)
  expect forward_at.all(count => 165 <= count <= 235)
  expect asked.size == 10 and asked.all((_, count) => 100 <= count <= 235)
  expect offered.size > 150
}
