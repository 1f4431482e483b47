// A player for page tests, who knows only what the page draws.
import json
import test_tabs { BrowserTab, css, open_blank_tab, wait }
import ./rules/history { Score }
import ./rules/shapes { Direction, outline, shape }
import ./rules/tablet { ReturnWay }

pub data Seen { sign: Char, is_flipped: Bool, selector: Text }

pub fn open_after(played: [Score]) -> BrowserTab {
  tab = open_blank_tab()
  tab.store(:local, "ox-plows.scores", `{"scores": ` + json.encode(played.list()) + "}")
  tab.visit("/")
  tab
}

// Opens the page for a player whose next tablet's return lines run this way.
pub fn open_at(way: ReturnWay) -> BrowserTab {
  open_after(List.filled(if way == :inverted { 3 } else { 0 }, Score.from_lines([], :mirrored)))
}

// Recognizes a line's signs by their strokes, and returns them in reading order. That goes by where
// they lie on the screen, since a style can change it from the document's order.
pub fn look(tab: BrowserTab, direction: Direction, signs: Str = ".open .sign") -> List<Seen> {
  boxes = tab.bounding_boxes(css(signs))
  from_left = List.filled_by(boxes.size, child => child).sorted_by(child => boxes[child].x)
  seen = from_left.map(child => {
    selector = "{signs}:nth-child({child + 1})"
    drawn = tab.attribute(css("{selector} path"), "d") else panic("a sign has no strokes")
    (sign, is_flipped) = recognize(drawn, direction)
    Seen { sign, is_flipped, selector }
  })

  if direction == :forward { seen } else { seen.reversed() }
}

fn recognize(drawn: Str, direction: Direction) -> (Char, Bool) {
  for is_flipped in [false, true] {
    for sign in " ABCDEFGHIJKLMNOPQRSTUVWXYZ0123456789.,!?'-".chars {
      if outline(shape(sign, direction, is_flipped)) == drawn { return (sign, is_flipped) }
    }
  }

  panic("no sign is drawn as {drawn}")
}

pub fn turn_after(tab: BrowserTab, time: Duration) {
  wait(time)
  tab.click("Turn the ox")
}

// Starts the tablet that's waiting, and goes through it without tapping anything.
pub fn skim(tab: BrowserTab) {
  tab.click("Start plowing")
  while tab.count(css(".line.open")) > 0 { turn_after(tab, 1s) }
}

// No two parts of this are alike, so a part that's lost or repeated shows.
pub fn furrows(count: Size) -> Text { List.filled_by(count, n => "FURROW {n + 1}").join(", ") }

pub fn paste_in(tab: BrowserTab, text: Str) {
  tab.click("Your own text")
  tab.paste("Text to carve", text)
  tab.click("Carve it")
}

pub fn give_up_text(tab: BrowserTab) {
  tab.click("Use made-up sentences")
  tab.click("Drop it")
}

// Starts the tablet that's waiting, and returns what its strokes spell in plowing order.
pub fn read_tablet(tab: BrowserTab, way: ReturnWay) -> Text {
  var spelled = ""
  tab.click("Start plowing")
  for line in 0..tab.count(css(".line")) {
    for seen in look(tab, if line % 2 == 0 { :forward } else { way }) {
      spelled.push_char(seen.sign)
    }

    turn_after(tab, 1s)
  }

  spelled
}
