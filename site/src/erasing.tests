// What becomes of one tab's tablet when progress is erased in another.
import test_tabs { BrowserTab, css, open_tab }
import ./player {
  announced_way, four_lines, furrows, give_up_text, look_at, open_at, paste_in, play_hello, plow,
  read_lines, read_tablet, save_scores, shrug, skim, spelled, table_rows, turn_after,
}
import ./rules/history { Score }

with test_tabs

fn erase_in_another_tab() {
  other = open_tab("/")
  for button in ["Progress", "Erase my progress", "Erase"] { other.click(button) }
}

fn wait_upside_down() -> BrowserTab {
  tab = open_tab("/")
  for _ in 0..3 {
    paste_in(tab, "Plow, plows")
    skim(tab)
  }

  tab.click("Next tablet, upside down")
  paste_in(tab, four_lines)
  expect tab.is_visible("Tablet 4, from your own text") and announced_way(tab) == :inverted
  tab
}

test "a waiting tablet becomes mirrored, and keeps its lines in any window" {
  set_time_limit(120s)
  tab = wait_upside_down()
  tab.resize(each(1280, 390), 844)
  erase_in_another_tab()
  expect tab.is_visible("Tablet 1, from your own text")
  expect tab.has_text(css(".signpost"), "in mirror writing") and tab.count(css(".line")) == 4
  expect read_tablet(tab, :mirrored) == four_lines.upper_ascii()
  expect spelled(look_at(tab, 3, :mirrored)) == "BRONZE PLOW."
  tab.click("Progress")
  expect table_rows(tab)[0].starts_with("1 | Mirrored |")
}

test "a started tablet goes on upside down with the same targets, and the next is mirrored" {
  set_time_limit(120s)
  tab = wait_upside_down()
  tab.click("Start plowing")
  for _ in 0..3 { turn_after(tab, 1s) }
  seen = [0, 1, 2, 3].map(line => look_at(tab, line, :inverted))
  tab.click("Pause")
  erase_in_another_tab()
  tab.click("Plow on")
  expect [0, 1, 2, 3].map(line => look_at(tab, line, :inverted)) == seen
  plow(tab)
  shrug(tab)
  tab.click("Next tablet, mirrored")
  expect tab.is_visible("Tablet 2") and announced_way(tab) == :mirrored
  tab.click("Progress")
  expect table_rows(tab)[0].starts_with("1 | Upside down |")
}

test "a waiting made-up tablet becomes a mirrored first one, with an empty box" {
  set_time_limit(120s)
  tab = open_tab("/")
  for _ in 0..3 { play_hello(tab) }
  tab.click("Next tablet, upside down")
  tab.type("Letters to practice", "jq")
  expect tab.is_visible("Tablet 4") and announced_way(tab) == :inverted
  erase_in_another_tab()
  expect tab.is_visible("Tablet 1") and tab.value("Letters to practice") == ""
  expect tab.has_text(css(".signpost"), "in mirror writing")
  tab.click("Start plowing")
  letters = read_lines(tab, :mirrored).map(line => line.count(seen => seen.sign is 'A'..='Z'))
  expect letters.size == 6
  expect (letters[0] + letters[2] + letters[4] - letters[1] - letters[3] - letters[5]).abs() <= 3
}

test "a long text keeps its place when a tablet that was chosen upside down becomes mirrored" {
  set_time_limit(120s)
  tab = open_tab("/")
  for _ in 0..3 { play_hello(tab) }
  paste_in(tab, furrows(28))
  fourth = read_tablet(tab, :inverted)
  expect fourth == "{furrows(12)}, "
  tab.click("Or have it upside down")
  expect announced_way(tab) == :inverted
  erase_in_another_tab()
  expect tab.is_visible("Tablet 1, from your own text") and announced_way(tab) == :mirrored
  first = read_tablet(tab, :mirrored)
  expect fourth + first == "{furrows(24)}, "
  tab.click("Next tablet, mirrored")
  expect tab.is_visible("Tablet 2, from your own text")
  expect fourth + first + read_tablet(tab, :mirrored) == furrows(28)
}

test "with fewer than three tablets saved, the next to wait is mirrored, however it's reached" {
  set_time_limit(120s)
  (saved, stage) = each((0, "waiting"), (2, "waiting"), (0, "paused"), (2, "asking"))
  then = each("go on", "paste", "give up", "type", "reload")
  tab = open_at(:inverted)
  paste_in(tab, "Hello world")
  if stage != "waiting" { tab.click("Start plowing") }
  if stage == "paused" { tab.click("Pause") }
  if stage == "asking" { plow(tab) }
  save_scores(tab, List.filled(saved, Score.from_lines([], :mirrored)))
  match then {
    "paste" => paste_in(tab, "The ox needs a rest")
    "give up" if stage != "asking" => give_up_text(tab)
    "type" if stage == "waiting" => tab.type("Letters to practice", "l")
    "reload" => tab.reload()
    else => {}
  }

  if tab.is_visible("Start plowing") {
    expect tab.has_text(css(".signpost"), "in mirror writing")
    tab.click("Start plowing")
    turn_after(tab, 1s)
    expect tab.is_visible("Mirrored, from the right")
  } else {
    expect stage != "waiting" and tab.count(css("[aria-label='Line 2, upside down']")) == 1
  }
}
