part of round

proof fn lines_add_up(round: Round, tallies: [Tally], side: Side) {
  require tallies.size <= round.finished_ms.size
  require every line, tally in tallies { round.is_tally_of(tally, line) }

  spec (parts, signs) = (every_other(tallies, side), round.tablet.signs_above(tallies.size, side))
  spec timed = round.timed_above(tallies.size, side)
  claim parts.sum(tally => Int(tally.ms)) == timed.sum(line => round.time_on(line))
  claim parts.sum(tally => Int(tally.letters)) == timed.sum(line => round.letters_on(line))
  claim parts.flat_map(tally => tally.found) == round.found_among(signs)
  claim parts.flat_map(tally => tally.missed) == round.missed_among(signs)
  claim parts.sum(tally => Int(tally.false_taps))
    == signs.count(spot => round.taps.has(spot) and not round.tablet.is_target(spot))

  if tallies.size > 0 { lines_add_up(round, tallies[..tallies.size - 1], side) }
}

proof fn each_target_is_found_or_missed(round: Round, side: Side) {
  spec signs = round.tablet.signs(side)
  claim round.found_among(signs).size + round.missed_among(signs).size == round.tablet.pairs.size

  directions_get_equal_numbers(round.tablet)
  targets_split(round, signs)
}

proof fn targets_split(round: Round, signs: [Spot]) {
  claim round.found_among(signs).size + round.missed_among(signs).size
    == signs.count(spot => round.tablet.is_target(spot))
}

proof fn marks_sort_the_signs(round: Round, line: Int) {
  require 0 <= line < round.finished_ms.size

  spec (tablet, row) = (round.tablet, round.tablet.row(line))
  claim row.filter(spot => round.mark(spot) == :found)
    == row.filter(spot => tablet.is_target(spot) and round.taps.has(spot))
  claim row.filter(spot => round.mark(spot) == :missed)
    == row.filter(spot => tablet.is_target(spot) and not round.taps.has(spot))
  claim row.filter(spot => round.mark(spot) == :mistaken)
    == row.filter(spot => round.taps.has(spot) and not tablet.is_target(spot))
}

proof fn row_has_the_lines_letters(tablet: Tablet, line: Int) {
  require 0 <= line < tablet.lines.size
  claim tablet.lines[line].count(sign => is_letter(sign) or sign.is_digit())
    == tablet.row(line).count(spot => is_letter(spot.sign) or spot.sign.is_digit())
}

proof fn each_answer_is_right_or_wrong(answers: [Answer], side: Side) {
  spec given = answers.filter(answer => answer.question.right.side == side)
  claim given.count(answer => answer.is_right) + given.count(answer => not answer.is_right)
    == asked_going(answers.map(answer => answer.question), side)

  if answers.size > 0 {
    each_answer_is_right_or_wrong(answers[..answers.size - 1], side)
  }
}
