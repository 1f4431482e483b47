// Pausing and resting: what they bury, which lines are timed, and for how long.
import random
import test_tabs { css, open_tab, wait }
import ./player {
  answer_from, four_lines, let_the_ox_rest, look, paste_in, start, table_rows, turn_after,
}

with test_tabs

const wont_be_timed = "this line won't be timed"

test "the open line is buried by Pause, by hiding the tab, and by a minute away" {
  tab = open_tab("/")
  tab.click("Start plowing")
  wait(59s)
  before = look(tab, :forward)
  expect not before.is_empty()
  match each("pause", "hide", "idle") {
    "pause" => tab.click("Pause")
    "hide" => {
      tab.hide()
      tab.show()
    }
    else => wait(1s)
  }

  expect tab.count(css(".sign")) == 0
  tab.click("Plow on")
  expect look(tab, :forward) == before
}

test "a later line is buried with those before it, and the time away isn't counted" {
  tab = start("A town, a man!")
  turn_after(tab, 1s)
  wait(4s)
  match each("hide", "progress", "paste") {
    "hide" => {
      tab.hide()
      wait(30s)
      tab.show()
    }
    "progress" => {
      tab.click("Progress")
      wait(30s)
      tab.click("Tablet")
    }
    else => {
      tab.click("Your own text")
      wait(30s)
      tab.click("Cancel")
    }
  }

  expect tab.count(css(".sign")) == 0
  tab.click("Plow on")
  expect tab.count(css("#line-0 .sign")) == 8
  turn_after(tab, 6s)

  // That's 4 letters in 10 seconds.
  expect tab.texts(css(".speeds .mirrored .figure")) == ["24"]
}

test "a pause covers the finished lines, and plowing on brings them back with their marks" {
  // Only the two Ns can be flipped.
  tab = start("Without a town a youth may wait a month to aim at a mammoth")
  for letter in ["N", "Y"] { tab.click(letter) }
  for _ in 0..2 { turn_after(tab, 1s) }
  if each(true, false) { tab.click("Pause") } else { wait(1m) }
  expect tab.count(css(".lines .glyph")) == 0 and tab.count(css(".line .soil")) == 3
  tab.click("Plow on")
  expect tab.count(css(".signs")) == 3
  expect ["N, found", "N, missed", "Y, false tap"].all(mark => tab.is_visible(mark))
}

test "walking away from an open line doesn't slow its direction" {
  tab = start("A town, a man!")
  wait(5m)
  tab.click("Plow on")
  turn_after(tab, 5s)
  turn_after(tab, 8s)
  expect tab.texts(css(".speeds .figure")) == ["–", "30"]
  expect tab.texts(css(".verdict p")) == ["1 line wasn't timed."]
}

test "a line that's walked away from is untimed, whatever the player did last" {
  set_time_limit(120s)
  (left_line, last_act) = (each(0, 1), each("open", "tap", "arrow", "resume"))
  tab = start("A town, a man!")
  for line in 0..2 {
    if line == left_line and last_act == "open" { let_the_ox_rest(tab) }
    wait(4s)
    match last_act {
      "tap" => tab.click(css("#sign-{line}-0"))
      "arrow" => tab.press("right")
      "resume" => for button in ["Pause", "Plow on"] { tab.click(button) }
      else => {}
    }

    if line == left_line and last_act != "open" { let_the_ox_rest(tab) }
    turn_after(tab, 6s)
  }

  // The lines have 5 and 4 letters, and each was read for 10 seconds.
  expect tab.texts(css(".speeds .figure")) == if left_line == 0 { ["–", "24"] } else { ["30", "–"] }
}

test "a line on which the ox rested counts toward no speed, but its misses count" {
  tab = start(four_lines)
  turn_after(tab, 10s)
  let_the_ox_rest(tab)
  turn_after(tab, 1s)
  expect tab.texts(css(".line-speeds .figure")) == ["108", "–"]
  for time in [10s, 20s] { turn_after(tab, time) }
  answer_from(tab, four_lines)
  expect tab.texts(css(".speeds .figure")) == ["105", "30"]
  expect tab.texts(css(".misses .figure")) == ["2 of 2", "2 of 2"]
  expect tab.texts(css(".verdict p"))
    == ["Mirrored, you read at 29% of your forward speed.", "1 line wasn't timed."]

  tab.reload()
  tab.click("Progress")
  expect tab.texts(css(".speeds .figure")) == ["105", "30"]
}

test "stillness of under a minute is timed in full" {
  tab = start(four_lines)
  for time in [10s, 59s, 10s, 20s] { turn_after(tab, time) }
  answer_from(tab, four_lines)
  expect tab.texts(css(".speeds .figure")) == ["105", "20"]
  expect tab.texts(css(".verdict p")) == ["Mirrored, you read at 19% of your forward speed."]
}

test "Pause or leaving the tab, for however long, leaves a line timed" {
  tab = start(four_lines)
  turn_after(tab, 10s)
  wait(3s)
  if each(true, false) { tab.click("Pause") } else { tab.hide() }
  wait(5m)
  tab.show()
  expect not tab.has_text(css(".signpost"), wont_be_timed)
  tab.click("Plow on")
  for time in [3s, 10s, 20s] { turn_after(tab, time) }
  answer_from(tab, four_lines)
  expect tab.texts(css(".speeds .figure")) == ["105", "60"]
  expect tab.texts(css(".verdict p")) == ["Mirrored, you read at 57% of your forward speed."]
}

test "a direction with no timed line has no speed, and the next tablet is timed as usual" {
  tab = start("Hello world")
  turn_after(tab, 5s)
  let_the_ox_rest(tab)
  tab.click(css(".open [aria-label='L']"))
  turn_after(tab, 1s)
  answer_from(tab, "Hello world")
  expect tab.texts(css(".verdict > *")) == ["You found 1 of 2", "1 line wasn't timed."]
  expect tab.texts(css(".speeds .figure")) == ["60", "–"]

  tab.click("Progress")
  expect tab.is_visible("No mirrored line has been timed yet")
  expect tab.count(css(".series.forward circle")) == 1
  expect tab.count(css(".series.mirrored circle")) == 0
  expect table_rows(tab) == ["1 | Mirrored | 60 | – | 1 | 1 | 0 | 2 of 2"]

  paste_in(tab, "Hello world")
  tab.click("Start plowing")
  for time in [5s, 10s] { turn_after(tab, time) }
  answer_from(tab, "Hello world")
  expect tab.texts(css(".verdict p")) == ["Mirrored, you read at 50% of your forward speed."]
  tab.click("Progress")
  expect tab.is_visible("You read mirror writing at 30 letters a minute")
}

test "the resting card warns of an untimed line, and a tablet may have no timed one" {
  tab = start("Hello world")
  for _ in 0..2 {
    tab.click("Pause")
    expect not tab.has_text(css(".signpost"), wont_be_timed)
    tab.click("Plow on")
    wait(60s)
    expect tab.has_text(css(".signpost"), wont_be_timed)

    // Neither a second rest nor a pause changes that.
    tab.click("Plow on")
    let_the_ox_rest(tab)
    tab.click("Pause")
    expect tab.has_text(css(".signpost"), wont_be_timed)
    tab.click("Plow on")
    turn_after(tab, 1s)
  }

  answer_from(tab, "Hello world")
  expect tab.texts(css(".verdict p")) == ["2 lines weren't timed."]
  expect tab.texts(css(".speeds .figure")) == ["–", "–"]
  tab.click("Progress")
  expect tab.is_visible("Every tablet") and tab.count(css(".series circle")) == 0
  expect table_rows(tab) == ["1 | Mirrored | – | – | 0 | 2 | 0 | 2 of 2"]
}

test "a tap or a turn starts the minute again" {
  tab = start("A town, a man!")
  wait(50s)
  tab.click(each("N", "Turn the ox"))
  wait(59s)
  expect not tab.is_visible("The ox is resting")
  wait(2s)
  expect tab.is_visible("The ox is resting")
}

test "a tap or an arrow starts the minute again, even if it changes nothing" {
  tab = start("Hello world")
  tab.press("right")
  is_tap = each(true, false)
  for _ in 0..3 {
    if is_tap { tab.click(css("#sign-0-0")) } else { tab.press("left") }
    wait(50s)
    expect not tab.is_visible("The ox is resting")
  }

  wait(10s)
  expect tab.is_visible("The ox is resting")
}

type Act = read_on | stare | tap | arrow | pause | hide | turn

// What a stopwatch beside the player says of some lines.
data Watched { letters: Int, seconds: Int = 0, has_rested: Bool = false }

fn speed_of(lines: [Watched]) -> Text {
  timed = lines.filter(line => not line.has_rested)
  if timed.is_empty() { return "–" }
  speed = F64(timed.sum(line => line.letters)) * 60.0 / F64(timed.sum(line => line.seconds))
  (speed.round().to_int() else panic("a line takes a second at least")).with_commas()
}

test "whatever the player does, a speed is some lines' letters over all their time" (seed: u16) {
  set_time_limit(120s)
  tab = start(four_lines)
  var rng = random.new(seed), still = 0, line = 0
  var lines = [18, 16, 17, 10].map(letters => Watched { letters })
  while line < lines.size {
    act = Act.all[rng.below(Act.all.size)]
    seconds = if act == :stare { 50 } else { 5 }
    wait(1s * seconds)
    lines[line].seconds += seconds
    still += seconds
    expect tab.is_visible("The ox is resting") == (still >= 60)
    if still >= 60 {
      lines[line].has_rested = true
      tab.click("Plow on")
      still = 0
      continue
    }

    match act {
      :read_on | :stare => continue
      :tap => tab.click(css("#sign-{line}-0"))
      :arrow => tab.press("right")
      :pause | :hide => {
        if act == :pause { tab.click("Pause") } else { tab.hide() }
        wait(2m)
        tab.show()
        tab.click("Plow on")
      }
      :turn => {
        tab.click("Turn the ox")
        line += 1
      }
    }

    still = 0
    if line < lines.size {
      expect tab.texts(css(".line-speeds .figure")) == lines[..line].map(one => speed_of([one]))
    }
  }

  answer_from(tab, four_lines)
  expect tab.texts(css(".speeds .figure"))
    == [speed_of([lines[0], lines[2]]), speed_of([lines[1], lines[3]])]
}
