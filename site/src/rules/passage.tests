import ./accept { to_text }

// What's left of a text after some lines, which are parted by bars.
fn left_of(text: Str, lines: Str, starts_mid_word: Bool = false) -> (Text, Bool) {
  passage = Passage { signs: text.char_list(), starts_mid_word }
  rest = passage.after(lines.split('|').list().map(line => line.char_list()))
  (to_text(rest.signs), rest.starts_mid_word)
}

expect left_of("THE OX PLOWS", "THE |OX ") == ("PLOWS", false)
expect left_of("THE PLOWSHARE", "THE |PLOW") == ("SHARE", true)
expect left_of("THE PLOW", "THE |PLOW", starts_mid_word: true) == ("", false)

test "a tablet of nothing but punctuation leaves the text as mid-word as it was" {
  starts_mid_word = each(true, false)
  expect left_of("....SHARE", "..|..", starts_mid_word) == ("SHARE", starts_mid_word)
}
