fn hunt(found: Str, missed: Str) -> Tally {
  Tally { found: found.char_list(), missed: missed.char_list() }
}

test "lines are added up by their direction" {
  score = Score.from_lines([1, 10, 100].map(n => Tally { letters: n }), :inverted)
  expect Direction.all.map(direction => score.going(direction).letters) == [101, 0, 10]
}

test "the fourth tablet is the first that's upside down, and then they alternate" {
  var scores = List<Score>()
  for _ in 0..6 { scores.push(Score.from_lines([], next_way(scores))) }
  expect scores.map(score => score.return_way)
    == [:mirrored, :mirrored, :mirrored, :inverted, :mirrored, :inverted]
}

test "a hardly noticed letter has been missed twice or more, and at least half the time" {
  scores = [
    Score { return_way: :mirrored, forward: hunt("NEE", "ZQ"), back: hunt("B", "NE") },
    Score { return_way: :inverted, forward: hunt("E", "N"), back: hunt("N", "ZE") },
  ]
  expect hardly_noticed(scores) == ['Z', 'N']
  expect letter_scores(scores)[..6].map(score => "{score.letter} {score.missed}/{score.targets}")
    == ["Z 2/2", "Q 1/1", "N 2/4", "E 2/5", "B 0/1", "C 0/0"]
}

expect hardly_noticed([]).is_empty()

fn back_in(seconds: Size, wrong_answers: Size = 0, way: ReturnWay = :mirrored) -> Score {
  back = Tally { letters: 5, ms: seconds * 1000, wrong_answers }
  Score { return_way: way, forward: Tally { letters: 5, ms: 1000 }, back }
}

test "the headline gives one speed until six count, and then compares three with three" {
  var scores = [10, 10, 5, 5, 3, 2, 1].map(seconds => back_in(Size(seconds)))
  scores.insert(3, back_in(1, wrong_answers: 1))
  expect headline(scores[..6]) == :speed(45)
  expect headline(scores[..7]) == :change(36, 90)
  expect headline(scores) == :change(36, 150)
  expect counted_speed(scores[..7], :mirrored)?.letters_a_minute == 51
}

test "only a mirrored speed that counts is one of the headline's six" {
  others: List<Score> = [back_in(0), back_in(1, way: :inverted)]
  expect headline(others + [back_in(0, wrong_answers: 1)]) == :untimed
  expect headline(others + [back_in(1, wrong_answers: 2)]) == :unconfirmed
  expect headline(others + List.filled(5, back_in(10))) == :speed(30)
}

test "a wrong answer in one direction leaves the other's speed counting" {
  scores = [Score { ..back_in(10), forward: Tally { letters: 9, ms: 1000, wrong_answers: 1 } }]
  expect counted_speed(scores, :forward) is none and headline(scores) == :speed(30)
}
