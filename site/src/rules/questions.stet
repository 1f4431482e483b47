// Draws the questions that show whether a tablet's lines were read.
import random { Rng }
import ./everyday { everyday_words }
import ./sentences
import ./targets { Line }
import ./words {
  Cuts, Word, appears_going, appears_in, askable, can_be_offered, carries_on_word, ends_mid_word,
  whole_words,
}
import ./wrap { joined }

const most_each_way = 2
const choices_offered = 4

// Which of a question's choices, counting from 0.
pub type Place = Int where 0 <= it < choices_offered

// The right choice is `word`, which is on a forward line or else on a return line.
pub data Question { word: Word, is_forward: Bool, choices: List<Word> }

pub spec fn Question.is_fair(self, lines: [Line]) -> Bool {
  @choices.size == 4
    and @choices.all(choice => can_be_offered(choice))
    and @choices.filter(choice => appears_in(choice, joined(lines))) == [@word]
    and appears_going(@word, lines, @is_forward)
    and not appears_going(@word, lines, not @is_forward)
}

pub spec fn asked_going(questions: [Question], is_forward: Bool) -> Int {
  questions.count(question => question.is_forward == is_forward)
}

pub spec fn are_fair(questions: [Question], lines: [Line]) -> Bool {
  questions.all(question => question.is_fair(lines))
    and asked_going(questions, true) == asked_going(questions, false)
    and questions.flat_map(question => question.choices).all_distinct(choice => choice)
}

pub fn for_made_up(lines: [Line], last_played: [Char], edit rng: Rng) -> List<Question> {
  claim are_fair(result, lines)

  draw(lines, Cuts {}, sentences.vocabulary, last_played, edit rng)
}

// `rest` is the text that's waiting for later tablets.
pub fn for_own_text(
  lines: [Line],
  starts_mid_word: Bool,
  rest: [Char],
  last_played: [Char],
  edit rng: Rng,
) -> List<Question> {
  claim are_fair(result, lines)

  cuts = Cuts { at_start: starts_mid_word, at_end: carries_on_word(rest, false) }
  unread = whole_words(rest, Cuts { at_start: ends_mid_word(lines.flatten(), starts_mid_word) })
  draw(lines, cuts, unread, last_played, edit rng)
}

// Wrong choices come from the `spare` words, and from everyday ones when those run out.
fn draw(
  lines: [Line],
  cuts: Cuts,
  spare: [Word],
  last_played: [Char],
  edit rng: Rng,
) -> List<Question> {
  claim are_fair(result, lines)
  claim asked_going(result, true)
    == min(2, min(askable(lines, cuts, true).size, askable(lines, cuts, false).size))

  // A word that's remembered from the last tablet can't mislead.
  claim every question in result {
    every choice in question.choices {
      choice == question.word or not appears_in(choice, last_played)
    }
  }

  carved = lines.flatten()
  sources = [
    unseen(spare, carved, last_played, edit rng),
    unseen(everyday_words, carved, last_played, edit rng),
  ]

  var questions = List<Question>(), offered = List<Word>()
  for (word, is_forward) in right_words(lines, cuts, edit rng) {
    var choices: List<Word> = [word]
    while choices.size < choices_offered {
      wrong = nearest(word, sources, offered)
      choices.push(wrong)
      offered.push(wrong)
    }

    rng.shuffle(edit choices)
    questions.push(Question { word, is_forward, choices })
  }

  questions
}

// The words to ask about, in a random order, and whether each is on a forward line.
fn right_words(lines: [Line], cuts: Cuts, edit rng: Rng) -> List<(Word, Bool)> {
  var forward = askable(lines, cuts, true), back = askable(lines, cuts, false)
  rng.shuffle(edit forward)
  rng.shuffle(edit back)
  count = min(most_each_way, min(forward.size, back.size))
  var words = forward[..count].map(word => (word, true)) + back[..count].map(word => (word, false))
  rng.shuffle(edit words)
  words
}

// The words that are on neither tablet, once each and in a random order.
fn unseen(words: [Word], carved: [Char], last_played: [Char], edit rng: Rng) -> List<Word> {
  var left = Set.of(words).keys()
  left.retain(word => not appears_in(word, carved) and not appears_in(word, last_played))
  rng.shuffle(edit left)
  left
}

// The word that's nearest in length, from the first source that has any left to offer.
fn nearest(right: Word, sources: [List<Word>], offered: [Word]) -> Word {
  for source in sources {
    left = source.filter(word => not offered.has(word))
    if left.min_by(word => (word.size - right.size).abs()) is some(word) { return word }
  }

  panic("two tablets can't rule out all the everyday words")
}
