import ./accept { to_text }

fn wrapped(text: Str, columns: Columns) -> List<Text> {
  wrap(text.char_list(), columns).map(line => to_text(line))
}

expect wrapped("", 5).is_empty()
expect wrapped("AN OX", 5) == ["AN OX"]
expect wrapped("THE OX TURNS BACK", 8) == ["THE OX ", "TURNS ", "BACK"]
expect wrapped("A BOUSTROPHEDON", 6) == ["A ", "BOUSTR", "OPHEDO", "N"]

// The first word fills its line, so the next line starts with a space.
expect wrapped("ADMINISTRATIVE RESPONSIBILITIES", 14) == ["ADMINISTRATIVE", " RESPONSIBILIT", "IES"]
