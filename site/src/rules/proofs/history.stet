part of history

proof fn letter_adds_up(scores: [Score], letter: Char) {
  spec tallies = scores.flat_map(score => [score.forward, score.back])
  claim tallies.flat_map(tally => tally.missed).count(sign => sign == letter)
    == times_missed(scores, letter)
  claim tallies.flat_map(tally => tally.found).count(sign => sign == letter)
    == times_found(scores, letter)

  if scores.size > 0 { letter_adds_up(scores[..scores.size - 1], letter) }
}

proof fn is_named(scores: [Score], letters: [LetterScore], listed: [Char], letter: Char) {
  require is_permutation(letters.map(score => score.letter), listed)
  require every score in letters { score.is_true_of(scores) }

  spec named = letters.filter(score => score.is_hardly_noticed()).map(score => score.letter)
  claim named.has(letter)
    == (listed.has(letter) and times_missed(scores, letter) >= max(2, times_found(scores, letter)))

  permutation_has_same_items(letters.map(score => score.letter), listed)
}
