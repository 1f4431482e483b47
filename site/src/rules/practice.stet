// The letters that the player has asked to practice, and the others that need it.
import ./alphabet { is_letter }

const most_letters = 3

// In the order that they were typed.
pub type Practiced = List<Char> where it.size <= most_letters and it.all(is_letter)

// The letters that are made targets before any others: the practiced ones, and then those that the
// player hardly notices.
pub data Priorities { practiced: Practiced = [], hardly_noticed: List<Char> = [] }

// The first three different letters. No byte of any other character is from A to Z.
pub fn letters_in(typed: Str) -> Practiced {
  claim result.all_distinct(letter => letter)

  var letters = List<Char>()
  for byte in typed.upper_ascii().bytes {
    if byte is 'A'..='Z' and letters.size < most_letters { letters.push_unique(Char(byte)) }
  }

  letters
}
