// Turns whatever someone pastes into signs that can be carved.
import unicode
import ./alphabet { is_sign }

pub data Accepted {
  signs: List<Char>,
  // Each character that the alphabet can't spell, once, so that the player can be told.
  left_out: List<Text>,
}

// Letters become plain capitals. Any run of whitespace, or of characters that are left out, becomes
// one space, except at the ends.
pub fn accept(text: Str) -> Accepted {
  claim every sign in result.signs { sign == ' ' or is_sign(sign) }

  var signs = List<Char>(), left_out = Set<Text>()
  for character in unicode.graphemes(text) {
    spelling = spell(character)
    if spelling.all(is_sign) {
      for sign in spelling { add(edit signs, sign) }
    } else {
      left_out.add(character)
      add(edit signs, ' ')
    }
  }

  if signs.last() == ' ' { signs.pop() }
  Accepted { signs, left_out: left_out.keys() }
}

pub fn to_text(signs: [Char]) -> Text { signs.map(sign => "{sign}").join("") }

fn add(edit signs: List<Char>, sign: Char) {
  if sign == ' ' and (signs.is_empty() or signs.last() == ' ') { return }
  signs.push(sign)
}

fn spell(character: Str) -> List<Char> {
  if unicode.trim(character).is_empty() { return [' '] }

  // Only letters are taken apart. Otherwise 2³ would become 23, and 1½ would become 11/2.
  is_letter = character.char_list().any(unicode.is_letter)
  parts = if is_letter { unicode.upper(unicode.nfkd(character)) } else { "{character}" }
  parts.char_list().filter(is_written).flat_map(part => stand_in(part).char_list())
}

// Accents aren't carved, and nor are invisible characters such as a soft hyphen.
fn is_written(part: Char) -> Bool {
  unicode.mark_category(part) is none and not unicode.is_default_ignorable(part)
}

fn stand_in(part: Char) -> Text {
  match part {
    '‘' | '’' | '‚' | 'ʼ' => "'"
    '“' | '”' | '„' | '«' | '»' => "\""
    '‐' | '‑' | '–' | '—' | '−' => "-"
    '…' => "..."
    '[' => "("
    ']' => ")"
    '&' => " AND "
    'Æ' => "AE"
    'Œ' => "OE"
    'Ø' => "O"
    'Ł' => "L"
    'Đ' | 'Ð' => "D"
    'Þ' => "TH"
    else => "{part}"
  }
}
