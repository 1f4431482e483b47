// A player for page tests, who knows only what the page draws.
import test_tabs { BrowserTab, css, wait }
import ./rules/shapes { Direction, outline, shape }

pub data Seen { sign: Char, is_flipped: Bool, selector: Text }

// Recognizes the open line's signs by their strokes, and returns them in reading order.
pub fn look(tab: BrowserTab, direction: Direction) -> List<Seen> {
  seen = List.filled_by(tab.count(css(".open .sign")), column => {
    selector = ".open .sign:nth-child({column + 1})"
    drawn = tab.attribute(css("{selector} path"), "d") else panic("a sign has no strokes")
    (sign, is_flipped) = recognize(drawn, direction)
    Seen { sign, is_flipped, selector }
  })

  if direction == :forward { seen } else { seen.reversed() }
}

fn recognize(drawn: Str, direction: Direction) -> (Char, Bool) {
  for is_flipped in [false, true] {
    for sign in " ABCDEFGHIJKLMNOPQRSTUVWXYZ0123456789.,!?'-".chars {
      if outline(shape(sign, direction, is_flipped)) == drawn { return (sign, is_flipped) }
    }
  }

  panic("no sign is drawn as {drawn}")
}

pub fn turn_after(tab: BrowserTab, time: Duration) {
  wait(time)
  tab.click("Turn the ox")
}

// Starts the tablet that's waiting, and goes through it without tapping anything.
pub fn skim(tab: BrowserTab) {
  tab.click("Start plowing")
  while tab.count(css(".line.open")) > 0 { turn_after(tab, 1s) }
}

pub fn paste_in(tab: BrowserTab, text: Str) {
  tab.click("Your own text")
  tab.paste("Text to carve", text)
  tab.click("Carve it")
}
