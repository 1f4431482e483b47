// Makes up the news of an ancient village. The words lean on J, K, Q and Z, which ordinary English
// would seldom put to the test.
import random { Rng }
import ./alphabet { is_flippable, is_letter }
import ./practice { Practiced }
import ./tablet { Slab, lay_out, pairs_wanted }
import ./targets { Line, runs_forward }
import ./words { Cuts, Word, appears_going, whole_words }
import ./wrap { wrap }

// How many more letters one direction may have than the other.
const most_extra_letters = 3

const traits: List<Text> = [
  "LAZY", "QUICK", "JOLLY", "DIZZY", "QUIET", "JEALOUS", "PROUD", "FRUGAL", "BRAVE", "PUZZLED",
  "GRUFF", "KIND", "SLEEPY", "BAREFOOT",
]

const actors: List<Text> = [
  "QUEEN", "JUDGE", "BAKER", "SCRIBE", "JACKAL", "POTTER", "GAZELLE", "FARMER", "KING", "LIZARD",
  "OX", "DONKEY", "JUGGLER", "QUAIL",
]

const deeds: List<Text> = [
  "BURIED", "SEIZED", "BORROWED", "DROPPED", "FOUND", "COUNTED", "FORGOT", "PACKED", "PRIZED",
  "GUARDED", "TRADED", "REQUESTED",
]

const things: List<Text> = [
  "SIX JARS OF FIGS", "A BRONZE PLOW", "TEN SACKS OF BARLEY", "A JADE FROG", "NINE QUINCES",
  "THE GOLDEN FLEECE", "A CRACKED JUG", "FIVE BLACK GEESE", "A GLAZED CUP", "THE SACRED FLUTE",
  "A QUARTZ RING",
]

const settings: List<Text> = [
  "BEFORE DAWN", "AT THE MARKET", "IN THE MAZE", "BY THE QUARRY", "AFTER THE FLOOD", "AT DUSK",
  "NEAR THE BRIDGE", "FOR A JOKE", "ON THE QUAY", "IN SPRING",
]

// The longer words that `sentence` puts round those phrases.
const framing: List<Text> = ["NEVER", "LEND", "BRING", "SANG"]

// Every word of these sentences that a question can offer.
pub const vocabulary: List<Word> = whole_words(
  (traits + actors + deeds + things + settings + framing).join(" ").char_list(),
  Cuts {},
)

// The letters on these forward lines, less those on these return lines.
spec fn surplus(lines: [Line]) -> Int {
  last = lines.last() else return 0
  letters = last.count(sign => sign is 'A'..='Z')
  surplus(lines[..lines.size - 1]) + if lines.size % 2 == 1 { letters } else { -letters }
}

// Each direction has as many turns and targets as the other, so one with fewer letters would look
// slower.
pub spec fn are_balanced(lines: [Line]) -> Bool { surplus(lines).abs() <= 3 }

// Whole sentences that fill the slab's rows, and have the practiced letters. A test sees that this
// doesn't take long for any three letters, on either of the page's slabs.
pub fn compose(slab: Slab, practiced: Practiced, edit rng: Rng) -> List<Char> {
  spec rows = lay_out(result, slab)
  claim rows.size == slab.rows and are_balanced(rows)
  claim every letter in practiced {
    if is_flippable(letter) {
      appears_going([letter], rows, :forward) and appears_going([letter], rows, :back)
    } else {
      appears_going([letter], rows, :forward) or appears_going([letter], rows, :back)
    }
  }

  loop {
    text = draft(slab, edit rng)
    lines = lay_out(text, slab)
    if lines.size == slab.rows
        and extra_forward_letters(lines).abs() <= most_extra_letters
        and can_practice(practiced, lines) {
      return text
    }
  }
}

fn extra_forward_letters(lines: [Line]) -> Int {
  claim result == surplus(lines)

  var extra = 0
  for number, line in lines {
    extra += line.count(is_letter) * if runs_forward(number) { 1 } else { -1 }
  }

  extra
}

// Targets are matched by letter, so one that's to be flipped has to be there in both directions.
fn can_practice(letters: [Char], lines: [Line]) -> Bool {
  letters.count(is_flippable) <= pairs_wanted(lines) and letters.all(letter => {
    (forward, back) =
      (appears_going([letter], lines, :forward), appears_going([letter], lines, :back))
    if is_flippable(letter) { forward and back } else { forward or back }
  })
}

fn draft(slab: Slab, edit rng: Rng) -> List<Char> {
  var text = sentence("", edit rng)
  while wrap(text.char_list(), slab.columns).size < slab.rows {
    next = sentence(text, edit rng)
    text += " {next}"
  }

  text.char_list()
}

fn sentence(so_far: Str, edit rng: Rng) -> Text {
  kind = pick(traits, so_far, edit rng)
  actor = pick(actors, so_far, edit rng)
  deed = pick(deeds, so_far, edit rng)
  thing = pick(things, so_far, edit rng)
  setting = pick(settings, so_far, edit rng)
  match rng.below(7) {
    0 => "THE {kind} {actor} {deed} {thing}."
    1 => "{setting}, THE {actor} {deed} {thing}."
    2 => "A {kind} {actor} {deed} {thing} {setting}."
    3 => "WHO {deed} {thing} {setting}?"
    4 => "NEVER LEND {thing} TO A {kind} {actor}."
    5 => "BRING THE {actor} {thing}!"
    else => "THE {kind} {actor} SANG {setting}."
  }
}

// One of the choices, and if possible one that the text hasn't used.
fn pick(choices: [Text], so_far: Str, edit rng: Rng) -> Text {
  var phrases = choices.list()
  rng.shuffle(edit phrases)
  phrases.first_where(phrase => not so_far.contains(phrase)) else phrases[0]
}
