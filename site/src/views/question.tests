// One press gives one answer, and only to a question that the player can see.
import test_tabs { BrowserTab, css, open_tab, wait }
import ../player {
  choices, four_lines, look_at, paste_in, plow, right_choice, spelled, start, table_rows,
  turn_after,
}

with test_tabs

fn is_at(tab: BrowserTab, number: Int) -> Bool { tab.is_visible("Question {number} of 4") }

test "a double click gives one answer, and the last one's doesn't skip the result" {
  set_time_limit(120s)
  tab = open_tab("/")
  tab.resize(each(390, 1280), 844)
  tab.reload()
  tab.click("Start plowing")
  plow(tab)
  for number, target in [".choices > :first-child", ".question > .choice"].repeat(2) {
    expect is_at(tab, number + 1)
    wait(1s)
    tab.double_click(css(target))
  }

  expect tab.count(css(".verdict")) == 1
}

test "a double click on the ox answers nothing, even if a choice comes up under it" {
  set_time_limit(120s)
  tab = open_tab("/")
  tab.resize(390, 844)
  tab.reload()
  paste_in(tab, "Hello world")
  tab.click("Start plowing")
  turn_after(tab, 1s)
  wait(1s)
  ox = tab.bounding_box("Turn the ox")
  tab.double_click("Turn the ox")
  expect tab.is_visible("Question 1 of 2")
  expect tab.bounding_boxes(css(".choice")).any(box => box.overlaps(ox))
}

fn is_in_view(tab: BrowserTab, height: Int) -> Bool {
  boxes = tab.bounding_boxes(css(".question h2, .choice"))
  boxes.size == 6
    and boxes.all(box => 0.0 <= box.y and box.y + box.height <= F64(height))
    and not tab.overflows_horizontally(css("html"))
}

test "a phone shows each question whole, and the keys choose the words that they're beside" {
  set_time_limit(120s)
  (width, height) = each((390, 844), (320, 480))
  tab = open_tab("/")
  tab.resize(width, height)
  tab.reload()
  tab.press("enter")
  var text = ""
  for line in 0..10 {
    text += spelled(look_at(tab, line, :mirrored))
    wait(1s)
    tab.press("down")
  }

  for _ in 0..4 {
    expect is_in_view(tab, height)
    expect tab.texts(css(".choice kbd")) == ["1", "2", "3", "4", "0"]
    place = choices(tab).find(right_choice(tab, text)) else panic("it's one of them")
    tab.press("{place + 1}")
  }

  expect tab.texts(css(".words .figure")) == ["2 of 2", "2 of 2"]
}

test "each digit from 1 to 4 is its own word, and 0 is none of them" {
  set_time_limit(120s)
  digit = each(0..=4)
  tab = start(four_lines)
  plow(tab)
  var known = 0
  for _ in 0..4 {
    if choices(tab).find(right_choice(tab, four_lines)) == digit - 1 { known += 1 }
    tab.press("{digit}")
  }

  tab.click("Progress")
  expect table_rows(tab).map(row => row.ends_with("| {known} of 4")) == [true]
}

fn hold(tab: BrowserTab, key: Str) {
  tab.key_down(key)
  for _ in 0..4 {
    wait(400ms)
    tab.key_repeat(key)
  }

  tab.key_up(key)
}

test "a held key gives one answer, and the last one's doesn't skip the result" {
  set_time_limit(120s)
  key = each("1", "0", "enter", "space")
  tab = start(four_lines)
  plow(tab)
  for number in 1..=4 {
    expect is_at(tab, number)
    if key is "enter" | "space" { tab.press("tab") }
    hold(tab, key)
  }

  expect tab.count(css(".verdict")) == 1
}

test "a key that's held through the last turn answers nothing" {
  set_time_limit(120s)
  key = each("down", "enter", "space", "1")
  tab = start(four_lines)
  for _ in 0..3 { turn_after(tab, 1s) }
  wait(1s)
  tab.focus("Turn the ox")
  if key == "1" {
    tab.key_down(key)
    tab.click("Turn the ox")
    tab.key_repeat(key)
  } else {
    hold(tab, key)
  }

  expect is_at(tab, 1)
}

test "a digit answers nothing from Progress or the box for a text" {
  tab = start(four_lines)
  plow(tab)
  tab.click("Your own text")
  tab.press("1")
  expect tab.value("Text to carve") == "1"
  tab.click(css("dialog h2"))
  tab.press("2")
  for button in ["Cancel", "Progress"] { tab.click(button) }
  tab.press("3")
  tab.click("Go to the tablet")
  expect is_at(tab, 1)
  tab.press("4")
  expect is_at(tab, 2)
}
