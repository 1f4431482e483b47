fn hunt(found: Str, missed: Str) -> Tally {
  Tally { found: found.char_list(), missed: missed.char_list() }
}

test "lines are added up by their direction" {
  score = Score.from_lines([1, 10, 100].map(n => Tally { letters: n }), :inverted)
  expect Direction.all.map(direction => score.going(direction).letters) == [101, 0, 10]
}

test "the fourth tablet is the first that's upside down, and then they alternate" {
  var scores = List<Score>()
  for _ in 0..6 { scores.push(Score.from_lines([], next_way(scores))) }
  expect scores.map(score => score.return_way)
    == [:mirrored, :mirrored, :mirrored, :inverted, :mirrored, :inverted]
}

test "a blind spot has been missed twice or more, and at least half the time" {
  scores = [
    Score { return_way: :mirrored, forward: hunt("NEE", "ZQ"), back: hunt("B", "NE") },
    Score { return_way: :inverted, forward: hunt("E", "N"), back: hunt("N", "ZE") },
  ]
  expect blind_spots(scores) == ['Z', 'N']
  expect letter_scores(scores)[..6].map(score => "{score.letter} {score.missed}/{score.targets}")
    == ["Z 2/2", "Q 1/1", "N 2/4", "E 2/5", "B 0/1", "C 0/0"]
}

expect blind_spots([]).is_empty()
