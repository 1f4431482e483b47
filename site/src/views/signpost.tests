import test_tabs { css, open_tab }
import ../player { look, open_at, spelled }
import ../rules/alphabet { is_flippable }
import ../rules/shapes { Direction }

test "the sample runs as the tablet will, and rings the one flipped letter of each line"
    with test_tabs {
  way = each(Direction.mirrored, :inverted)
  tab = open_at(way)
  for (number, direction, text) in [
    (1, Direction.forward, "THE OX PLOWS"),
    (2, way, "THEN RETURNS"),
  ] {
    seen = look(tab, direction, signs: ".sample .inscription:nth-child({number}) > span")
    expect spelled(seen) == text
    expect seen.filter(one => one.is_flipped).map(one => is_flippable(one.sign)) == [true]
    expect seen.all(one => one.is_flipped == (tab.count(css("{one.selector}.missed")) == 1))
  }
}

test "the starting card warns of the questions" with test_tabs {
  expect open_tab("/").has_text(css(".signpost"), "questions will follow")
}
