import test_tabs { BrowserTab, css, open_tab }
import ./player { answer_from, four_lines, look, paste_in, turn_after }
import ./rules/accept { to_text }
import ./rules/tablet { ReturnWay }

with test_tabs

const box = "Letters to practice"

// Each target is named by its letter and its word, as in "J of JARS".
data Played { lines: List<Text> = [], targets: List<Text> = [] }

// Plays from the first line to the result without tapping, and says what was drawn.
fn play_on(tab: BrowserTab, way: ReturnWay = :mirrored) -> Played {
  var played = Played {}
  for line in 0..tab.count(css(".line")) {
    seen = look(tab, if line % 2 == 0 { :forward } else { way })
    signs = seen.map(one => one.sign)
    for at, one in seen {
      if not one.is_flipped { continue }
      word = to_text(signs).split(' ').list()[signs[..at].count(sign => sign == ' ')]
      played.targets.push("{one.sign} of {word}")
    }

    played.lines.push(to_text(signs).trim())
    turn_after(tab, 1s)
  }

  answer_from(tab, played.lines.join(" "))
  played
}

fn play(tab: BrowserTab, way: ReturnWay = :mirrored) -> Played {
  tab.click("Start plowing")
  play_on(tab, way)
}

fn said(tab: BrowserTab) -> List<Text> { tab.texts(css(".practice p")) }

const one_way_note = "A letter in only one direction may not be flipped."

test "the first three letters count, and the first two win a tablet with room for two" {
  tab = open_tab("/")
  expect said(tab).is_empty()
  tab.type(box, "p, P; 7 l g n")
  expect said(tab) == ["Practicing P, L and G"]
  paste_in(tab, four_lines)
  expect said(tab) == ["Practicing P, L and G", one_way_note]
  expect play(tab).targets == ["L of LAZY", "P of PROUD", "P of PLOW.", "L of PLOW."]
}

test "a text without my letter is carved as usual" {
  tab = open_tab("/")
  tab.type(box, "z")
  paste_in(tab, "Hello world")
  expect play(tab).targets == ["L of HELLO", "L of WORLD"]
}

test "a letter that's symmetric, or in one direction only, leaves its room to the next" {
  tab = open_tab("/")
  tab.type(box, "aqb")
  paste_in(tab, "The lazy queen buried a bronze jar")
  expect said(tab)
    == ["Practicing A, Q and B", "A can't face the wrong way, so won't be flipped.", one_way_note]
  expect play(tab).targets == ["B of BURIED", "B of BRONZE"]
}

test "a box without letters names none" {
  tab = open_tab("/")
  tab.type(box, "q")
  expect said(tab) == ["Practicing Q"]
  tab.type(box, each("", " 7, é?"))
  expect said(tab).is_empty()
}

test "the game's keys are only letters in the box, and Enter there starts the tablet" {
  tab = open_tab("/")
  for key in ["p", "1", "q"] { tab.press_in(box, key) }
  expect tab.value(box) == "p1q" and tab.is_focused(box)
  tab.press("enter")
  expect tab.count(css(".line.open")) == 1
  tab.press("p")
  expect tab.is_focused("Plow on")
}
