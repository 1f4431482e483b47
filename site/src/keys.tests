import test_tabs { css, open_tab, wait }
import ./player { look, paste_in, turn_after }

with test_tabs

test "the arrows start from each line's own start, and Enter taps" {
  tab = open_tab("/")
  tab.press("enter")
  tab.press("right")
  expect tab.is_focused(css(look(tab, :forward)[0].selector))
  tab.press("enter")
  expect tab.count(css(".sign.found, .sign.mistaken")) == 1

  wait(1s)
  tab.press("down")
  letters = look(tab, :mirrored).filter(seen => is_letter(seen.sign))
  for _ in 0..9 { tab.press("left") }
  tab.press("right")
  expect tab.is_focused(css(letters[7].selector))
}

test "a held key turns the ox once, and a paused ox doesn't turn" {
  tab = open_tab("/")
  tab.click("Start plowing")
  wait(1s)
  tab.key_down("down")
  wait(1s)
  tab.key_repeat("down")
  tab.key_up("down")
  tab.press("p")
  tab.press("down")
  expect tab.is_visible("Line 2 of 6") and tab.is_visible("Mirrored, from the right")
  expect tab.is_focused("Plow on")
}

test "the arrows start afresh on a tablet that begins like the last" {
  tab = open_tab("/")
  for text in ["The first text is here", "The second text is here"] {
    paste_in(tab, text)
    tab.press("enter")
    for _ in 0..3 { tab.press("right") }
    expect tab.is_focused(css("#sign-0-2"))

    // A pause is no reason to start afresh.
    for key in ["p", "enter", "left"] { tab.press(key) }
    expect tab.is_focused(css("#sign-0-1"))
  }
}

test "each line's first arrow goes to its first letter, wherever the keys have been" {
  set_time_limit(120s)
  tab = open_tab("/")

  // The same tablet is given up, and later begun by keyboard, on each of its lines.
  (left_on, begun_on) = (each(0, 1), each(0, 1))
  for line in [left_on, begun_on] {
    paste_in(tab, "The first text is here")
    tab.press("enter")
    if line == 1 { turn_after(tab, 1s) }
    tab.press(if line == 0 { "right" } else { "left" })
    expect tab.is_focused(css("#sign-{line}-0"))
  }
}

test "the keyboard help is offered at every width" {
  tab = open_tab("/")
  tab.resize(each(320, 600, 640, 1000, 1280), 800)
  tab.click("Play by keyboard")
  expect tab.texts(css("details dt")) == commands.map(command => command.label)
  expect tab.count(css("details kbd.shortcut")) == 4
    and tab.has_text(css("details"), "Space or Enter")
  expect not tab.overflows_horizontally(css("html"))
}
