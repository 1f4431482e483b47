import test_tabs { becomes_true, css, open_tab, wait }
import ./player {
  four_lines, look, look_at, note_choices, open_at, paste_in, shrug, skim, spelled, turn_after,
  walk_lines,
}
import ./rules/shapes { Direction }

with test_tabs

test "the first game in README.md goes as it says" {
  tab = open_tab("/")
  paste_in(tab, four_lines)
  tab.type("Letters to practice", "pl")
  tab.click("Start plowing")
  var lines = List<Text>()
  for line, letter in ["L", "", "P", "P"] {
    lines.push(spelled(look_at(tab, line, :mirrored)).trim())
    if letter != "" { tab.click(css(".open [aria-label='{letter}']")) }
    turn_after(tab, 10s)
  }

  expect lines
    == ["THE LAZY QUEEN BURIED", "SIX JARS OF FIGS. THE", "PROUD JUDGE SEIZED A", "BRONZE PLOW."]
  expect note_choices(tab, four_lines).right.size == 4
  expect tab.texts(css(".verdict > *"))
    == ["You found 3 of 4", "Mirrored, you read at 74% of your forward speed."]
  expect tab.texts(css(".speeds .figure")) == ["105", "78"]
  expect tab.attribute(css("#line-3 .missed"), "aria-label") == "L, missed"
}

test "a made-up tablet draws the same flipped letters in each direction, and each can be found" {
  set_time_limit(120s)
  way = each(Direction.mirrored, :inverted)
  tab = open_at(way)
  expect tab.count(css(".sign")) == 0
  tab.click("Start plowing")
  lines = walk_lines(tab, way, direction => {
    flipped = look(tab, direction).filter(seen => seen.is_flipped)
    for seen in flipped { tab.click(css(seen.selector)) }
    flipped.map(seen => seen.sign)
  })

  shrug(tab)
  expect lines.size == 6
  (forward, back) = (lines[0] + lines[2] + lines[4], lines[1] + lines[3] + lines[5])
  expect forward.size >= 3 and forward.sorted() == back.sorted()
  expect tab.count(css(".sign.found")) == forward.size * 2
  expect tab.count(css(".sign.missed, .sign.mistaken")) == 0
  expect tab.is_disabled("Turn the ox")
}

test "a double click on the ox turns it once, and a finished line takes no more taps" {
  tab = open_tab("/")
  tab.click("Start plowing")
  wait(2s)
  tab.double_click("Turn the ox")
  expect tab.attribute(css(".line.open"), "aria-label") == "Line 2, mirrored"
  expect tab.count(css(".signs")) == 2
  expect tab.count(css(".line:not(.open) .sign:not([disabled])")) == 0
}

test "lines turn upside down after three tablets, even across a reload" {
  set_time_limit(120s)
  tab = open_tab("/")
  for to_go in [2, 1] {
    skim(tab)
    expect tab.is_visible("Lines turn upside down after {to_go} more.")
    tab.click("Next tablet, mirrored")
  }

  skim(tab)
  expect tab.is_visible("Next tablet, upside down")
  tab.click("Or have it mirrored")
  expect tab.has_text(css(".signpost"), "in mirror writing")

  tab.reload()
  expect tab.is_visible("Tablet 4") and tab.has_text(css(".signpost"), "upside down")
  tab.click("Start plowing")
  turn_after(tab, 1s)
  expect tab.is_visible("Upside down, from the right")
  expect look(tab, :inverted).size > 10
}

test "two tabs that play at once each have their tablet saved, once" {
  (first, second) = (open_tab("/"), open_tab("/"))
  for tab in [first, second] { tab.click("Start plowing") }
  for _ in 0..7 {
    wait(1s)
    for tab in [first, second] { tab.press("down") }
  }

  for _ in 0..4 {
    for tab in [first, second] { tab.click("I don't know") }
  }

  first.reload()
  expect first.is_visible("Tablet 3")
}

test "a finished tablet can be straightened, and the next one isn't" {
  tab = open_tab("/")
  first_sign = css("#sign-1-0")
  skim(tab)
  expect tab.bounding_box(first_sign).x > 700.0
  tab.click("Straighten the lines")
  expect becomes_true(2s, () => tab.bounding_box(first_sign).x < 200.0)
  tab.click("Next tablet, mirrored")
  skim(tab)
  wait(1s)
  expect tab.bounding_box(first_sign).x > 700.0
}

test "a small phone has a one-row header, letters to tap, and the ox always in view" {
  set_time_limit(120s)
  tab = open_tab("/")
  tab.resize(375, 520)
  tab.reload()
  expect tab.bounding_box(css("main > header")).height < 50.0
  tab.click("Start plowing")
  for _ in 0..10 {
    wait(1s)
    ox = tab.bounding_box("Turn the ox")
    expect 0.0 <= ox.y and ox.y + ox.height <= 520.0
    expect tab.bounding_boxes(css(".open .sign")).all(sign => sign.width >= 23.0)
    tab.press("down")
  }

  expect not tab.overflows_horizontally(css("html"))
  shrug(tab)
  expect not tab.overflows_horizontally(css("html"))
  tab.click("Progress")
  expect tab.is_visible("Every tablet") and not tab.overflows_horizontally(css("html"))
}

test "random clicks and keys don't break the page" {
  set_time_limit(120s)
  open_tab("/").run_random_steps(80)
}
