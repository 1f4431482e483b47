// The finished tablets, oldest first, and what they say about the player.
import json { Json }
import ./shapes { Direction, lopsided_letters }
import ./tablet { ReturnWay }
import ./tally { Tally, is_total, percent, total }
import ./targets { runs_forward }

// The charts cover only the latest tablets, so that a player can outgrow a bad start.
pub const charted_tablets = 20

pub const tablets_before_inverted = 3

pub data Score { return_way: ReturnWay, forward: Tally, back: Tally }

pub Score is Json

// The first, third and so on of these lines, or else the rest.
pub spec fn every_other(lines: [Tally], is_forward: Bool) -> [Tally] {
  last = lines.last() else return []
  earlier = every_other(lines[..lines.size - 1], is_forward)
  if (lines.size % 2 == 1) == is_forward { earlier + [last] } else { earlier }
}

pub fn Score.from_lines(lines: [Tally], return_way: ReturnWay) -> Score {
  claim result.return_way == return_way
  claim is_total(result.forward, every_other(lines, true))
  claim is_total(result.back, every_other(lines, false))

  var forward = List<Tally>(), back = List<Tally>()
  for number, line in lines {
    invariant forward == every_other(lines[..number], true)
    invariant back == every_other(lines[..number], false)

    if runs_forward(number) { forward.push(line) } else { back.push(line) }
  }

  Score { return_way, forward: total(forward), back: total(back) }
}

// This is empty if the tablet had no line that ran that way.
pub fn Score.going(self, direction: Direction) -> Tally {
  if direction == :forward { return @forward }
  if direction == @return_way { @back } else { Tally {} }
}

pub fn going(scores: [Score], direction: Direction) -> Tally {
  total(scores.map(score => score.going(direction)))
}

pub fn directions(scores: [Score]) -> List<Direction> {
  Direction.all.filter(way => way == :forward or scores.any(score => score.return_way == way))
}

// Upside-down tablets take turns with mirrored ones, so that both speeds go on being measured.
pub fn next_way(scores: [Score]) -> ReturnWay {
  if scores.size < tablets_before_inverted { return :mirrored }
  other_way(scores[scores.size - 1].return_way)
}

pub fn other_way(way: ReturnWay) -> ReturnWay {
  if way == :mirrored { :inverted } else { :mirrored }
}

// How a letter has fared as a target, in all directions together.
pub data LetterScore { key letter: Char, targets: Int, missed: Int }

// One miss could be chance.
pub fn LetterScore.is_blind_spot(self) -> Bool { @missed >= 2 and @missed * 2 >= @targets }

// Every letter that can be a target, with the most often missed first and the untried last.
pub fn letter_scores(scores: [Score]) -> List<LetterScore> {
  all = total(scores.flat_map(score => [score.forward, score.back]))
  letters = lopsided_letters.map(letter => {
    missed = all.missed.count(sign => sign == letter)
    LetterScore { letter, missed, targets: missed + all.found.count(sign => sign == letter) }
  })

  letters.sorted_by(score => (-(percent(score.missed, score.targets) else -1), -score.missed))
}

pub fn blind_spots(scores: [Score]) -> List<Char> {
  letter_scores(scores).filter(score => score.is_blind_spot()).map(score => score.letter)
}
