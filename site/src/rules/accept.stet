// Turns whatever someone pastes into signs that can be carved.
import unicode
import ./alphabet { is_sign }

pub data Accepted {
  signs: List<Char>,
  // Each character that the alphabet can't spell, once, so that the player can be told.
  left_out: List<Text>,
}

spec fn can_spell(character: Str) -> Bool { spell(character).all(is_sign) }

spec fn spelled(characters: [Str]) -> [Char] {
  characters.flat_map(character => if can_spell(character) { spell(character) } else { [' '] })
}

// The same signs, without a space at the start or after another space.
spec fn closed_up(signs: [Char]) -> [Char] {
  claim result.filter(sign => sign != ' ') == signs.filter(sign => sign != ' ')
  claim ((result.last() else ' ') == ' ') == ((signs.last() else ' ') == ' ')
  claim result.first() != ' '
  claim every i in 1..result.size { result[i] != ' ' or result[i - 1] != ' ' }

  last = signs.last() else return []
  before = signs[..signs.size - 1]
  if last == ' ' and (before.last() else ' ') == ' ' {
    closed_up(before)
  } else {
    closed_up(before) + [last]
  }
}

proof fn one_more_character(characters: [Str], at: Int) {
  require 0 <= at < characters.size
  claim spelled(characters[..at + 1])
    == spelled(characters[..at])
      + if can_spell(characters[at]) { spell(characters[at]) } else { [' '] }
}

// Letters become plain capitals. Any run of whitespace, or of characters that are left out, becomes
// one space, except at the ends.
pub fn accept(text: Str) -> Accepted {
  claim every sign in result.signs { sign == ' ' or is_sign(sign) }
  claim result.signs.first() != ' ' and result.signs.last() != ' '
  claim every i in 1..result.signs.size { result.signs[i] != ' ' or result.signs[i - 1] != ' ' }

  // Nothing is lost, added or moved, apart from spare spaces, unless the player is told.
  spec pasted = characters_of(text)
  claim result.signs.filter(sign => sign != ' ') == spelled(pasted).filter(sign => sign != ' ')
  claim closed_up(spelled(pasted)) == result.signs
    or closed_up(spelled(pasted)) == result.signs + [' ']
  claim every character in pasted { result.left_out.has(character) == not can_spell(character) }

  characters = characters_of(text)
  var signs = List<Char>(), left_out = Set<Text>()
  for at, character in characters {
    invariant signs == closed_up(spelled(characters[..at]))
    invariant every earlier in characters[..at] { can_spell(earlier) or left_out.has(earlier) }
    invariant every named in left_out { not can_spell(named) }

    proof one_more_character(characters, at)
    spelling = spell(character)
    if spelling.all(is_sign) {
      for done, sign in spelling {
        invariant signs == closed_up(spelled(characters[..at]) + spelling[..done])

        add(edit signs, sign)
      }
    } else {
      left_out.add(character)
      add(edit signs, ' ')

      // The proof is several times quicker with this step.
      prove signs == closed_up(spelled(characters[..at]) + [' '])
    }
  }

  if signs.last() == ' ' { signs.pop() }
  Accepted { signs, left_out: left_out.keys() }
}

pub fn to_text(signs: [Char]) -> Text { signs.map(sign => "{sign}").join("") }

// A letter with its accents is one character, and so is a flag or a joined emoji.
fn characters_of(text: Str) -> List<Str> { unicode.graphemes(text).list() }

fn add(edit signs: List<Char>, sign: Char) {
  if sign == ' ' and (signs.is_empty() or signs.last() == ' ') { return }
  signs.push(sign)
}

fn spell(character: Str) -> List<Char> {
  if unicode.trim(character).is_empty() { return [' '] }

  // Only letters are taken apart. Otherwise 2³ would become 23, and 1½ would become 11/2.
  is_letter = character.char_list().any(unicode.is_letter)
  plain = if is_letter { unicode.upper(unicode.nfkd(character)) } else { "{character}" }
  parts = plain.char_list()

  // A mark with nothing under it is no accent. The alphabet lacks it, so it'll be named.
  base = parts.first_where(part => part != ' ' and not unicode.is_default_ignorable(part))
  if base is some(mark) and unicode.mark_category(mark) is not none { return [mark] }
  parts.filter(is_written).flat_map(part => stand_in(part).char_list())
}

// Accents aren't carved, and nor are invisible characters such as a soft hyphen.
fn is_written(part: Char) -> Bool {
  unicode.mark_category(part) is none and not unicode.is_default_ignorable(part)
}

fn stand_in(part: Char) -> Text {
  match part {
    '‘' | '’' | '‚' | 'ʼ' => "'"
    '“' | '”' | '„' | '«' | '»' => "\""
    '‐' | '‑' | '–' | '—' | '−' => "-"
    '…' => "..."
    '[' => "("
    ']' => ")"
    '&' => " AND "
    'Æ' => "AE"
    'Œ' => "OE"
    'Ø' => "O"
    'Ł' => "L"
    'Đ' | 'Ð' => "D"
    'Þ' => "TH"
    'ẞ' => "SS"
    else => "{part}"
  }
}
