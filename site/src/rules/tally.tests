expect Tally { letters: 20, ms: 7000 }.speed()?.letters_a_minute == 171
expect Tally { letters: 10, ms: 7000 }.speed()?.letters_a_minute == 86
expect Tally { ms: 7000 }.speed() is none
expect Tally { found: ['B'], missed: ['N', 'S'] }.percent_missed() == 67
expect Tally {}.percent_missed() is none
expect Tally { letters: 10, ms: 4000 }.pace_against(Tally { letters: 10, ms: 1000 }) == 25

// A total's speed is all the letters over all the time, and not the mean of the speeds.
expect total([Tally { letters: 10, ms: 1000 }, Tally { letters: 10, ms: 9000 }])
    .speed()?.letters_a_minute
  == 120

test "a wrong answer leaves a speed unconfirmed, if there is one" {
  wrong_answers = each(Size(0), 1)
  expect Tally { letters: 5, ms: 1000, wrong_answers }.speed()
    == Speed { letters_a_minute: 300, is_unconfirmed: wrong_answers == 1 }
  expect Tally { wrong_answers }.speed() is none
}

test "there's no pace if either speed is unconfirmed" {
  (known, guessed) =
    (Tally { letters: 9, ms: 1000 }, Tally { letters: 9, ms: 1000, wrong_answers: 1 })
  expect known.pace_against(guessed) is none and guessed.pace_against(known) is none
}
