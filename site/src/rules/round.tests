import random
import ./helpers { carved }
import ./passage { Passage }
import ./questions

// The two Ns are the only letters here that can be flipped.
fn started() -> Round {
  var round = Round(carved("A TOWN, A MAN!"))
  round.resume(1000)
  round
}

const first_n = Spot { line: 0, index: 5, sign: 'N' }
const second_n = Spot { line: 1, index: 4, sign: 'N' }
const first_a = Spot { line: 0, index: 0, sign: 'A' }

test "each line has its own time, finds, misses and false taps" {
  var round = started()
  for spot in [first_n, first_a, first_n, first_a, second_n] { round.tap(spot) }
  expect not round.turn(3000)
  expect round.mark(second_n) == :plain
  expect round.turn(8000)
  expect round.tallies() == [
    Tally { letters: 5, ms: 2000, found: ['N'], false_taps: 1 },
    Tally { letters: 4, ms: 5000, missed: ['N'] },
  ]
  expect not round.turn(9000)
}

test "letters and digits count as read, and spaces and punctuation don't" {
  var round = Round(carved("A 0-9: Z(4.5)?"))
  round.resume(0)
  for now in [1000, 2000] { _ = round.turn(now) }
  expect round.tallies().sum(line => Int(line.letters)) == 6
}

test "pauses aren't timed, however often each button is pressed" {
  var round = started()
  round.resume(1500)
  round.pause(2000)
  round.pause(5000)
  _ = round.turn(6000)
  round.resume(10_000)
  round.pause(10_300)
  round.resume(20_000)
  _ = round.turn(20_700)
  _ = round.turn(21_700)
  expect round.tallies().map(line => line.ms) == [2000, 1000]
}

test "the ox can't turn until it has crossed the line" {
  var round = started()
  _ = round.turn(1599)
  expect round.line() == 0
  _ = round.turn(1600)
  expect round.line() == 1
}

test "an idle line keeps its marks, and loses its letters and its time" {
  var round = started()
  round.tap(first_a)
  round.go_idle(61_000)
  round.resume(70_000)
  round.tap(first_n)
  _ = round.turn(71_000)

  // Going idle during a pause doesn't count.
  round.pause(72_000)
  round.go_idle(132_000)
  round.resume(140_000)
  _ = round.turn(141_000)
  expect round.tallies()
    == [Tally { found: ['N'], false_taps: 1 }, Tally { letters: 4, ms: 2000, missed: ['N'] }]
}

// Its lines are FIGS, JARS, PLOW and KING, and each is asked about.
fn with_questions() -> Round {
  tablet = carved("FIGS JARS PLOW KING")
  var rng = random.new(1)
  text = Passage { signs: tablet.lines.flatten() }
  var round = Round(tablet, questions.for_own_text(tablet.lines, text, [], edit rng))
  round.resume(0)
  round
}

test "the questions follow the last turn, under a covered stone, and the last answer finishes" {
  var round = with_questions()
  for now in [1000, 2000, 3000, 4000] {
    expect round.question() is none and not round.answer(0)
    expect not round.turn(now)
  }

  for number in 0..4 {
    round.pause(5000)
    round.go_idle(70_000)
    round.resume(80_000)
    expect not round.turn(90_000) and not round.is_uncovered(0)
    expect round.question() == round.questions[number]
    expect round.answer(none) == (number == 3)
  }

  expect round.is_uncovered(3) and not round.answer(0)
  expect round.tallies().map(line => line.ms) == [1000, 1000, 1000, 1000]
}

test "a wrong word or no word counts against its own direction alone" {
  var round = with_questions()
  for now in [1000, 2000, 3000, 4000] { _ = round.turn(now) }
  (missed, is_guess) = ("KING".char_list(), each(true, false))
  while round.question() is some(question) {
    is_known = question.right.word != missed
    place = question.choices.find_where(choice => (choice == question.right.word) == is_known)
    _ = round.answer(if is_known or is_guess { Place.of(place else -1) } else { none })
  }

  score = round.score()
  expect [score.forward, score.back].map(it => (it.right_answers, it.wrong_answers))
    == [(2, 0), (1, 1)]
  expect round.missed_words(:forward).is_empty() and round.missed_words(:back) == [missed]
}
