// The finished tablets, oldest first, and what they say about the player.
import json { Json }
import ./shapes { Direction, lopsided_letters }
import ./tablet { ReturnWay }
import ./tally { Speed, Tally, is_speed_of, is_total, percent, total }
import ./targets { Side, runs_forward }

part proofs/history

// The charts cover only the latest tablets, so that a player can outgrow a bad start.
pub const charted_tablets = 20

pub const tablets_before_inverted = 3

// The headline compares this many at each end, since one against one would be mostly chance.
const compared_tablets = 3

pub data Score { return_way: ReturnWay, forward: Tally, back: Tally }

pub Score is Json

// The first, third and so on of these lines, or else the rest.
pub spec fn every_other(lines: [Tally], side: Side) -> [Tally] {
  last = lines.last() else return []
  earlier = every_other(lines[..lines.size - 1], side)
  if side.has_line(lines.size - 1) { earlier + [last] } else { earlier }
}

pub fn Score.from_lines(lines: [Tally], return_way: ReturnWay) -> Score {
  claim result.return_way == return_way
  claim is_total(result.forward, every_other(lines, :forward))
  claim is_total(result.back, every_other(lines, :back))

  var forward = List<Tally>(), back = List<Tally>()
  for number, line in lines {
    invariant forward == every_other(lines[..number], :forward)
    invariant back == every_other(lines[..number], :back)

    if runs_forward(number) { forward.push(line) } else { back.push(line) }
  }

  Score { return_way, forward: total(forward), back: total(back) }
}

// This is empty if the tablet had no line that ran that way.
pub fn Score.going(self, direction: Direction) -> Tally {
  claim result == match direction {
    :forward => @forward
    :mirrored => if @return_way == :mirrored { @back } else { Tally {} }
    :inverted => if @return_way == :inverted { @back } else { Tally {} }
  }

  if direction == :forward { return @forward }
  if direction == @return_way { @back } else { Tally {} }
}

pub fn going(scores: [Score], direction: Direction) -> Tally {
  claim is_total(result, scores.map(score => score.going(direction)))

  total(scores.map(score => score.going(direction)))
}

// A direction's tallies, from the tablets on which none of its answers was wrong.
spec fn tallies_that_count(scores: [Score], direction: Direction) -> [Tally] {
  scores.map(score => score.going(direction)).filter(tally => tally.wrong_answers == 0)
}

pub fn counted_speed(scores: [Score], direction: Direction) -> Speed? {
  claim is_speed_of(result?.letters_a_minute, tallies_that_count(scores, direction))
  claim if result is some(speed) { not speed.is_unconfirmed }

  total(counted(scores, direction)).speed()
}

fn counted(scores: [Score], direction: Direction) -> List<Tally> {
  claim result == tallies_that_count(scores, direction)

  scores.map(score => score.going(direction)).filter(tally => tally.wrong_answers == 0)
}

// What can be said of the player's mirror reading.
pub type Headline = untimed | unconfirmed | speed(Int) | change(from: Int, to: Int)

pub fn headline(scores: [Score]) -> Headline {
  spec speeds = tallies_that_count(scores, :mirrored).filter(it => it.letters > 0 and it.ms > 0)
  spec is_any_timed = any score in scores {
    score.return_way == :mirrored and score.back.letters > 0 and score.back.ms > 0
  }

  claim match result {
    :untimed => speeds.is_empty() and not is_any_timed
    :unconfirmed => speeds.is_empty() and is_any_timed
    :speed(speed) => 1 <= speeds.size < 6 and is_speed_of(speed, speeds)
    :change(from, to) => speeds.size >= 6
      and is_speed_of(from, speeds[..3])
      and is_speed_of(to, speeds[speeds.size - 3..])
  }

  timed = counted(scores, :mirrored).filter(tally => tally.speed() is not none)
  prove timed == speeds
  if timed.is_empty() {
    has_speed = scores.any(score => score.going(:mirrored).speed() is not none)
    return if has_speed { :unconfirmed } else { :untimed }
  }

  if timed.size < 2 * compared_tablets { return :speed(pooled_speed(timed)) }
  :change(
    pooled_speed(timed.first_items(compared_tablets)),
    pooled_speed(timed.last_items(compared_tablets)),
  )
}

fn pooled_speed(timed: [Tally]) -> Int {
  claim is_speed_of(result, timed)

  total(timed).speed()?.letters_a_minute else panic("each of these has a speed")
}

// The speed bars and the headline's figures go by the tallies that count. However fast a direction
// was skimmed, those are as if its tablet weren't there.
pub proof fn an_unconfirmed_speed_moves_nothing(
  before: [Score],
  skimmed: Score,
  after: [Score],
  direction: Direction,
) {
  require skimmed.going(direction).wrong_answers > 0
  claim tallies_that_count(before + [skimmed] + after, direction)
    == tallies_that_count(before + after, direction)
}

pub fn directions(scores: [Score]) -> List<Direction> {
  Direction.all.filter(way => way == :forward or scores.any(score => score.return_way == way))
}

// Upside-down tablets take turns with mirrored ones, so that both speeds go on being measured.
pub fn next_way(scores: [Score]) -> ReturnWay {
  claim if scores.size < 3 {
    result == :mirrored
  } else {
    result != scores[scores.size - 1].return_way
  }

  if scores.size < tablets_before_inverted { return :mirrored }
  other_way(scores[scores.size - 1].return_way)
}

pub fn other_way(way: ReturnWay) -> ReturnWay {
  if way == :mirrored { :inverted } else { :mirrored }
}

// How a letter has fared as a target, in all directions together.
pub data LetterScore { key letter: Char, targets: Size, missed: Size }

// One miss could be chance.
pub fn LetterScore.is_hardly_noticed(self) -> Bool { @missed >= 2 and @missed * 2 >= @targets }

pub spec fn times_found(scores: [Score], letter: Char) -> Int {
  scores.sum(
    score => score.forward.found.count(sign => sign == letter)
      + score.back.found.count(sign => sign == letter)
  )
}

pub spec fn times_missed(scores: [Score], letter: Char) -> Int {
  scores.sum(
    score => score.forward.missed.count(sign => sign == letter)
      + score.back.missed.count(sign => sign == letter)
  )
}

pub spec fn LetterScore.is_true_of(self, scores: [Score]) -> Bool {
  @missed == times_missed(scores, @letter) and @targets == @missed + times_found(scores, @letter)
}

// Every letter that can be a target, with the most often missed first and the untried last.
pub fn letter_scores(scores: [Score]) -> List<LetterScore> {
  claim is_permutation(result.map(score => score.letter), lopsided_letters)
  claim every score in result { score.is_true_of(scores) }

  all = all_lines(scores)
  letters = lopsided_letters.map(letter => {
    missed = all.missed.count(sign => sign == letter)
    LetterScore { letter, missed, targets: missed + all.found.count(sign => sign == letter) }
  })

  prove letters.map(score => score.letter) == lopsided_letters
  letters.sorted_by(score => (-(percent(score.missed, score.targets) else -1), -score.missed))
}

fn all_lines(scores: [Score]) -> Tally {
  claim every letter: Char {
    result.missed.count(sign => sign == letter) == times_missed(scores, letter)
      and result.found.count(sign => sign == letter) == times_found(scores, letter)
  } by {
    letter_adds_up(scores, letter)
  }

  total(scores.flat_map(score => [score.forward, score.back]))
}

// The most often missed come first.
pub fn hardly_noticed(scores: [Score]) -> List<Char> {
  // A letter is named just if it's been missed twice or more, and no less often than it's been
  // found.
  claim every letter: Char {
    result.has(letter)
      == (lopsided_letters.has(letter)
        and times_missed(scores, letter) >= max(2, times_found(scores, letter)))
  } by {
    is_named(scores, letter_scores(scores), lopsided_letters, letter)
  }

  letter_scores(scores).filter(score => score.is_hardly_noticed()).map(score => score.letter)
}
