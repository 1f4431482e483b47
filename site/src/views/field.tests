// These go by where things lie on the screen, which a style can change without touching the markup.
import test_tabs { BoundingBox, BrowserTab, becomes_true, css, wait }
import ../player { look_at, open_at, paste_in, shrug, skim, turn_after }
import ../rules/shapes { Direction }

with test_tabs

// This makes two lines, each with a comma and a D. No other letter here can be flipped.
const two_lines = "Aim at a mad, timid ox, Tom"

fn middle(box: BoundingBox) -> (F64, F64) { (box.x + box.width / 2.0, box.y + box.height / 2.0) }

// Where a sign's ink lies in its cell. In print a D leans right, and a comma hangs low on the left.
fn lean(tab: BrowserTab, line: Int, label: Str) -> Text {
  sign = "#line-{line} [aria-label^='{label}']"
  (x, y) = middle(tab.bounding_box(css("{sign} path")))
  (cell_x, cell_y) = middle(tab.bounding_box(css("{sign} svg")))
  height = if y > cell_y + 0.5 { "low " } else if y < cell_y - 0.5 { "high " } else { "" }
  side = if x > cell_x + 0.5 { "right" } else if x < cell_x - 0.5 { "left" } else { "center" }
  "{height}{side}"
}

test "a target faces against its line on the screen, and turns round once it's found" {
  (way, comma) = each((Direction.mirrored, "low right"), (Direction.inverted, "high right"))
  tab = open_at(way)
  paste_in(tab, two_lines)
  tab.click("Start plowing")
  expect lean(tab, 0, ",") == "low left" and lean(tab, 0, "D") == "left"
  tab.click("D")
  expect becomes_true(2s, () => lean(tab, 0, "D") == "right")

  turn_after(tab, 1s)
  expect lean(tab, 1, ",") == comma and lean(tab, 1, "D") == "right"
  tab.click("D")
  expect becomes_true(2s, () => lean(tab, 1, "D") == "left")

  turn_after(tab, 1s)
  tab.click("Straighten the lines")
  expect becomes_true(2s, () => lean(tab, 1, ",") == "low left" and lean(tab, 1, "D") == "right")
}

test "any letter can be tapped, and a target isn't styled apart from the rest" {
  tab = open_at(:mirrored)
  paste_in(tab, two_lines)
  tab.click("Start plowing")
  expect tab.is_enabled("D") and tab.is_enabled("T") and tab.is_disabled(",")
  expect tab.attribute("D", "class") == tab.attribute("T", "class")
}

test "each missed letter gets a ring, no other sign does, and nothing moves" {
  tab = open_at(:mirrored)
  paste_in(tab, "Hello world")
  tab.click("Start plowing")
  before = tab.bounding_boxes(css("#line-0 .glyph"))
  for _ in 0..2 { turn_after(tab, 1s) }
  shrug(tab)
  expect tab.bounding_boxes(css("#line-0 .glyph")) == before

  // A ring is what lies between a sign's box and its glyph's. test/ink.py sees that it's painted.
  var ringed = List<Char>()
  for line in 0..2 {
    for seen in look_at(tab, line, :mirrored) {
      outer = tab.bounding_box(css(seen.selector))
      inner = tab.bounding_box(css("{seen.selector} .glyph"))
      expect outer.height - inner.height == if seen.is_flipped { 4.0 } else { 0.0 }
      if seen.is_flipped { ringed.push(seen.sign) }
    }
  }

  expect ringed == ['L', 'L']
}

test "lines run down the stone, and start from the left and the right by turns" {
  tab = open_at(each(Direction.mirrored, :inverted))
  paste_in(tab, "Without a town a youth may wait a month to aim at a mammoth, or a moth, or an ox")
  skim(tab)
  stone = tab.bounding_box(css(".lines"))
  starts = [0, 1, 2, 3].map(line => middle(tab.bounding_box(css("#sign-{line}-0"))))
  expect starts.map(((x, _)) => ((x - stone.x) / stone.width * 5.0).floor()) == [0.0, 4.0, 0.0, 4.0]
  for line in 1..4 { expect starts[line].1 > starts[line - 1].1 + 40.0 }
}

test "the ox never waits on a letter or the switch, however many lines there are" {
  set_time_limit(120s)
  (width, columns) = each((320, 14), (1280, 24))
  lines = each(2..=5)
  tab = open_at(:mirrored)
  tab.resize(width, 800)
  paste_in(tab, "N".repeat(columns * (lines - 1) + 1))
  tab.click("Start plowing")
  for _ in 0..=lines {
    wait(1s)
    ox = tab.bounding_box("Turn the ox")
    expect not tab.bounding_boxes(css(".sign, .straighten")).any(box => box.overlaps(ox))
    tab.press("down")
  }

  expect tab.is_visible("Straighten the lines")
}
