// Draws the questions that show whether a tablet's lines were read.
import random { Rng }
import ./everyday { everyday_words }
import ./passage { Passage }
import ./sentences
import ./targets { Line, Side }
import ./words {
  Cuts, Word, a_lines_word_is_on_the_tablet, appears_going, appears_in, askable, can_be_offered,
  carries_on_word, is_in, whole_words,
}
import ./wrap { joined }

part proofs/questions

const most_each_way = 2
const choices_offered = 4

// Which of a question's choices, counting from 0.
pub type Place = Int where 0 <= it < choices_offered

// A word to ask about, and the side whose lines have it.
pub data RightWord { word: Word, side: Side }

pub data Question { right: RightWord, choices: List<Word> }

pub spec fn Question.is_fair(self, lines: [Line]) -> Bool {
  @choices.size == 4
    and @choices.all_distinct(choice => choice)
    and @choices.has(@right.word)
    and (every choice in @choices {
      can_be_offered(choice) and is_in(choice, joined(lines)) == (choice == @right.word)
    })
    and appears_going(@right.word, lines, @right.side)
    and not appears_going(@right.word, lines, @right.side.other())
}

pub spec fn asked_going(questions: [Question], side: Side) -> Int {
  questions.count(question => question.right.side == side)
}

spec fn share_no_word(questions: [Question]) -> Bool {
  every later in 0..questions.size {
    every earlier in 0..later {
      every choice in questions[earlier].choices { not questions[later].choices.has(choice) }
    }
  }
}

pub spec fn are_fair(questions: [Question], lines: [Line]) -> Bool {
  (every question in questions { question.is_fair(lines) })
    and asked_going(questions, :forward) == asked_going(questions, :back)
    and share_no_word(questions)
}

pub fn for_made_up(lines: [Line], last_played: [Char], edit rng: Rng) -> List<Question> {
  claim are_fair(result, lines)

  draw(lines, Cuts {}, sentences.vocabulary, last_played, edit rng)
}

// These lines are the start of `text`, whose unread rest gives the wrong choices.
pub fn for_own_text(
  lines: [Line],
  text: Passage,
  last_played: [Char],
  edit rng: Rng,
) -> List<Question> {
  claim are_fair(result, lines)

  rest = text.after(lines)
  cuts = Cuts { at_start: text.starts_mid_word, at_end: carries_on_word(rest.signs) }
  draw(lines, cuts, whole_words(rest.signs, rest.cuts()), last_played, edit rng)
}

// Wrong choices come from the `spare` words, and from everyday ones when those run out.
fn draw(
  lines: [Line],
  cuts: Cuts,
  spare: [Word],
  last_played: [Char],
  edit rng: Rng,
) -> List<Question> {
  claim are_fair(result, lines)
  claim asked_going(result, :forward)
    == min(2, min(askable(lines, cuts, :forward).size, askable(lines, cuts, :back).size))

  // A word that's remembered from the last tablet can't mislead.
  claim every question in result {
    every choice in question.choices {
      choice == question.right.word or not is_in(choice, last_played)
    }
  }

  // Nor can it give the answer away, unless its direction had no other word left to ask.
  claim every question in result {
    if is_in(question.right.word, last_played) {
      every word in askable(lines, cuts, question.right.side) {
        is_in(word, last_played) or any other in result { other.right.word == word }
      }
    }
  }

  carved = lines.flatten()
  own = unseen(spare, carved, last_played, edit rng)
  everyday = unseen(everyday_words, carved, last_played, edit rng)
  asked = right_words(lines, cuts, last_played, edit rng)
  questions = with_choices(asked, own, everyday, edit rng)
  proof same_words_are_asked(questions, asked)
  questions
}

// A question on each of these words. No wrong choice is offered twice.
fn with_choices(
  asked: [RightWord],
  own: [Word],
  everyday: [Word],
  edit rng: Rng,
) -> List<Question> {
  proved require asked.all_distinct(right => right.word)
  proved require every right in asked { not own.has(right.word) and not everyday.has(right.word) }
  claim result.map(question => question.right) == asked and share_no_word(result)
  claim every question in result { question.takes_wrong_choices_from(own, everyday) }

  var questions = List<Question>(), offered = List<Word>()
  for at, right in asked {
    // A wrong choice is in `offered`, and a right one is in neither source, so neither comes again.
    invariant questions.map(question => question.right) == asked[..at] and share_no_word(questions)
    invariant every question in questions {
      question.takes_wrong_choices_from(own, everyday) and every choice in question.choices {
        choice == question.right.word or offered.has(choice)
      }
    }

    choices = choices_for(right.word, own, everyday, edit offered, edit rng)
    questions.push(Question { right, choices })
  }

  questions
}

// The words to ask about, in a random order.
fn right_words(lines: [Line], cuts: Cuts, last_played: [Char], edit rng: Rng) -> List<RightWord> {
  spec each_way = min(2, min(askable(lines, cuts, :forward).size, askable(lines, cuts, :back).size))
  claim words_going(result, :forward) == each_way
  claim words_going(result, :back) == words_going(result, :forward)
  claim result.all_distinct(right => right.word)
  claim every right in result { right.can_be_asked(lines) } by {
    a_lines_word_is_on_the_tablet(right.word, lines, right.side)
  }

  claim every right in result {
    if is_in(right.word, last_played) {
      every word in askable(lines, cuts, right.side) {
        is_in(word, last_played) or result.has(RightWord { word, side: right.side })
      }
    }
  }

  (askable_forward, askable_back) = (askable(lines, cuts, :forward), askable(lines, cuts, :back))
  count = min(most_each_way, min(askable_forward.size, askable_back.size))
  forward = some_of(askable_forward, count, last_played, edit rng)
  back = some_of(askable_back, count, last_played, edit rng)
  var words = forward.map(word => RightWord { word, side: :forward })
    + back.map(word => RightWord { word, side: :back })
  prove words.all_distinct(right => right.word)
  spec in_order = words
  rng.shuffle(edit words)
  proof permutation_distinct(words, in_order, right => right.word)
  words
}

// Drawn at random, but the words that were on the last tablet come last.
fn some_of(words: [Word], count: Int, last_played: [Char], edit rng: Rng) -> List<Word> {
  proved require 0 <= count <= words.size and words.all_distinct(word => word)
  claim result.size == count and result.all_distinct(word => word)
  claim every word in result { words.has(word) }
  claim if any word in result { is_in(word, last_played) } {
    every word in words { is_in(word, last_played) or result.has(word) }
  }

  var shuffled = words.list()
  rng.shuffle(edit shuffled)
  shuffled.sort_by(word => appears_in(word, last_played))
  shuffled[..count].list()
}

// The words that can be offered and are on neither tablet, once each and in a random order.
fn unseen(words: [Word], carved: [Char], last_played: [Char], edit rng: Rng) -> List<Word> {
  claim every word: Word {
    result.has(word)
      == (words.has(word)
        and can_be_offered(word)
        and not is_in(word, carved)
        and not is_in(word, last_played))
  }

  var left = Set.of(words).keys()
  left.retain(
    word => can_be_offered(word)
      and not appears_in(word, carved)
      and not appears_in(word, last_played)
  )
  rng.shuffle(edit left)
  left
}

// The right word and three wrong ones, shuffled. The wrong ones are added to those `offered`.
fn choices_for(
  right: Word,
  own: [Word],
  everyday: [Word],
  edit offered: List<Word>,
  edit rng: Rng,
) -> List<Word> {
  proved require not own.has(right) and not everyday.has(right)
  claim result.size == 4 and result.has(right) and result.all_distinct(choice => choice)
  claim every word in old offered { offered.has(word) }
  claim every choice in result {
    choice == right
      or ((own.has(choice) or everyday.has(choice))
        and offered.has(choice)
        and not (old offered).has(choice))
  }

  var choices: List<Word> = [right]
  while choices.size < choices_offered {
    wrong = nearest(right, own, everyday, offered)
    choices.push(wrong)
    offered.push(wrong)
  }

  rng.shuffle(edit choices)
  choices
}

// The word that's nearest in length, of those that haven't been offered.
fn nearest(right: Word, own: [Word], everyday: [Word], offered: [Word]) -> Word {
  spec source = if every word in own { offered.has(word) } { everyday } else { own }
  claim source.has(result) and not offered.has(result)
  claim every other in source {
    offered.has(other) or (result.size - right.size).abs() <= (other.size - right.size).abs()
  }

  var left = own.filter(word => not offered.has(word))
  if left.is_empty() { left = everyday.filter(word => not offered.has(word)) }
  left.min_by(word => (word.size - right.size).abs())
    else panic("two tablets can't rule out all the everyday words")
}
