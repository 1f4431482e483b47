fn accepted(text: Str) -> Text { to_text(accept(text).signs) }

expect accepted("") == ""
expect accepted(" \n\t") == ""
expect accepted("  The ox\r\n\r\nturns,\u{a0}twice! ") == "THE OX TURNS, TWICE!"

expect accepted("Crème bru\u{302}lée, Straße, Œuvre, Łódź, ﬁg")
  == "CREME BRULEE, STRASSE, OEUVRE, LODZ, FIG"

expect accepted("“It’s 9—or so…” [R&D]") == "\"IT'S 9-OR SO...\" (R AND D)"
expect accepted("\u{feff}fur\u{ad}row") == "FURROW"

test "what can't be carved is named once, and doesn't join its neighbors" {
  result = accept("ox🐂cart 🐂 2³ βοῦς 5%")
  expect to_text(result.signs) == "OX CART 2 5"
  expect result.left_out == ["🐂", "³", "β", "ο", "ῦ", "ς", "%"]
}

test "accepted text is accepted again unchanged" (text: Text) {
  once = accept(text).signs
  expect accept(to_text(once)) == Accepted { signs: once, left_out: [] }
  expect not to_text(once).contains("  ")
}

test "each ASCII character is kept, made a capital, stood in for, or named" {
  character = Char(u8(each(0..128)))
  result = accept("a{character}b")
  (middle, is_named) = match character {
    'a'..='z' | 'A'..='Z' | '0'..='9' => ("{character}".upper_ascii(), false)
    '.' | ',' | ':' | ';' | '!' | '?' | '\'' | '"' | '-' | '/' | '(' | ')' => ("{character}", false)
    '[' => ("(", false)
    ']' => (")", false)
    '&' => (" AND ", false)
    ' ' | '\t'..='\r' => (" ", false)
    else => (" ", true)
  }

  expect to_text(result.signs) == "A{middle}B"
  expect result.left_out.join("") == if is_named { "{character}" } else { "" }
}

expect accepted("‘a’ ‚bʼ “c” „d «e» ‐‑–—−") == `'A' 'B' "C" "D "E" -----`
expect accepted("æ œ ø ł đ ð þ ß ı İ") == "AE OE O L D D TH SS I I"
expect accepted("GROẞE Straße") == "GROSSE STRASSE"

test "a mark with nothing under it is named, and an accent isn't" {
  result = accept("\u{301}ox\u{301} \u{93e} \u{fe70} ca\u{fe0f}rt")
  expect to_text(result.signs) == "OX CART"
  expect result.left_out == ["\u{301}", " \u{93e}", "\u{fe70}"]
}

// This goes by Unicode's tables, and shares nothing with how a character is spelled.
fn is_visible(character: Char) -> Bool {
  not character.is_space() and not unicode.is_default_ignorable(character)
}

test "every visible character is either carved or named" {
  set_time_limit(120s)
  plane = each(0..=16)
  var dropped = List<Text>()
  for code in plane * 0x10000..(plane + 1) * 0x10000 {
    character = Char.of(code) else continue
    result = accept("{character}")
    if is_visible(character) and result.signs.is_empty() and result.left_out != ["{character}"] {
      dropped.push("U+{code.hex(4)}")
    }
  }

  expect dropped.is_empty()
}
