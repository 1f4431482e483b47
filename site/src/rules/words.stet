// Finds the words that a question can offer. A word is what lies between spaces, less any
// punctuation at its ends.
import ./alphabet { is_letter }
import ./targets { Line, Side, side_of }
import ./wrap { joined }

const fewest_letters = 4

pub type Word = List<Char>

// Whether some signs were cut from a longer text in the middle of a word, at either end.
pub data Cuts { at_start: Bool = false, at_end: Bool = false }

pub fn can_be_offered(word: [Char]) -> Bool {
  claim result == (word.size >= 4 and every sign in word { sign is 'A'..='Z' })

  word.size >= fewest_letters and word.all(is_letter)
}

// Even inside a longer word.
pub spec fn is_in(word: [Char], signs: [Char]) -> Bool {
  any start in 0..=signs.size - word.size { signs[start..start + word.size] == word }
}

pub fn appears_in(word: [Char], signs: [Char]) -> Bool {
  claim result == is_in(word, signs)

  for start in 0..=signs.size - word.size {
    if signs[start..start + word.size] == word { return true }
  }

  false
}

fn is_punctuation(sign: Char) -> Bool { not (sign == ' ' or is_letter(sign) or sign.is_digit()) }

// Whether a letter just after these signs would belong to a word that has already begun.
pub fn ends_mid_word(signs: [Char], cuts: Cuts = Cuts {}) -> Bool {
  last = signs.last_where(sign => not is_punctuation(sign)) else return cuts.at_start
  last != ' '
}

// Whether a letter just before these signs would belong to a word that isn't over.
pub fn carries_on_word(signs: [Char], cuts: Cuts = Cuts {}) -> Bool {
  first = signs.first_where(sign => not is_punctuation(sign)) else return cuts.at_end
  first != ' '
}

// The words that lie whole among these signs and can be offered, with any repeats.
pub fn whole_words(signs: [Char], cuts: Cuts) -> List<Word> {
  claim every word in result { can_be_offered(word) and appears_in(word, signs) }

  var words = List<Word>()
  for start, sign in signs {
    if not is_letter(sign) or ends_mid_word(signs[..start], cuts) { continue }
    end = start + (signs[start..].find_where(next => not is_letter(next)) else signs.size - start)
    if can_be_offered(signs[start..end]) and not carries_on_word(signs[end..], cuts) {
      words.push(signs[start..end].list())
    }
  }

  words
}

// Whether the word is on one of this side's lines.
pub fn appears_going(word: [Char], lines: [Line], side: Side) -> Bool {
  claim result == any number, line in lines { side.has_line(number) and appears_in(word, line) }

  for number, line in lines {
    if side_of(number) == side and appears_in(word, line) { return true }
  }

  false
}

pub proof fn a_lines_word_is_on_the_tablet(word: [Char], lines: [Line], side: Side) {
  require appears_going(word, lines, side)
  claim is_in(word, joined(lines))

  (earlier, last) = (lines[..lines.size - 1], lines[lines.size - 1])
  if appears_going(word, earlier, side) { a_lines_word_is_on_the_tablet(word, earlier, side) }

  stays_in_a_longer_text(word, joined(earlier), last)
}

proof fn stays_in_a_longer_text(word: [Char], first: [Char], second: [Char]) {
  claim if is_in(word, first) or is_in(word, second) { is_in(word, first + second) }
}

// The words that can be known only by reading this side's lines.
pub fn askable(lines: [Line], cuts: Cuts, side: Side) -> List<Word> {
  claim result.all_distinct(word => word)
  claim every word in result {
    can_be_offered(word)
      and appears_going(word, lines, side)
      and not appears_going(word, lines, side.other())
  }

  var words = List<Word>()
  for number, line in lines {
    if side_of(number) != side { continue }
    line_cuts = Cuts {
      at_start: ends_mid_word(lines[..number].flatten(), cuts),
      at_end: carries_on_word(lines[number + 1..].flatten(), cuts),
    }

    for word in whole_words(line, line_cuts) {
      if not appears_going(word, lines, side.other()) { words.push_unique(word) }
    }
  }

  words
}
