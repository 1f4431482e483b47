// The questions that follow a tablet, and what their answers do.
import test_tabs { BrowserTab, css, wait }
import ./player { choices, four_lines, read_tablet, right_choice, start, turn_after }

with test_tabs

const forward_words: List<Text> = ["LAZY", "QUEEN", "BURIED", "PROUD", "JUDGE", "SEIZED"]
const return_words: List<Text> = ["JARS", "FIGS", "BRONZE", "PLOW"]

fn plow_four_lines() -> BrowserTab {
  tab = start(four_lines)
  for time in [10s, 6s, 10s, 20s] { turn_after(tab, time) }
  tab
}

test "four untimed questions follow the last turn, and right answers confirm both speeds" {
  tab = plow_four_lines()
  first = choices(tab)
  wait(5m)
  tab.click("Progress")
  expect tab.count(css(".fallow")) == 1
  tab.click("Tablet")
  expect choices(tab) == first

  var offered = Set<Text>(), asked = List<Text>()
  for _ in 0..4 {
    expect tab.is_visible("Which of these words was on the tablet?")
    expect tab.count(css(".lines .glyph")) == 0
    offered.extend(choices(tab))
    asked.push(right_choice(tab, four_lines))
    tab.click(right_choice(tab, four_lines))
  }

  expect offered.size == 16
  expect [forward_words, return_words].all(words => asked.count(word => words.has(word)) == 2)
  expect tab.count(css(".signs")) == 4
  expect tab.texts(css(".speeds .figure")) == ["105", "60"]
  expect tab.texts(css(".verdict p")) == ["Mirrored, you read at 57% of your forward speed."]
  expect tab.texts(css(".words .figure")) == ["2 of 2", "2 of 2"]
  tab.click("Progress")
  expect tab.is_visible("You read mirror writing at 60 letters a minute")
}

test "a reload before the last answer starts the tablet again, and saves nothing" {
  tab = start(four_lines)
  for time in [10s, 6s] { turn_after(tab, time) }
  tab.click("Pause")
  expect tab.count(css(".lines .glyph")) == 0
  tab.click("Plow on")
  expect tab.count(css(".signs")) == 3
  for time in [10s, 20s] { turn_after(tab, time) }
  for _ in 0..3 { tab.click(right_choice(tab, four_lines)) }
  tab.reload()
  expect tab.is_visible("Tablet 1, from your own text")
  tab.click("Progress")
  expect tab.count(css(".fallow")) == 1
  tab.click("Tablet")
  expect read_tablet(tab, :mirrored) == four_lines.upper_ascii()
}

test "a tablet with nothing to ask one way has no questions, and its speeds count" {
  tab = start("Plow, plows")
  for time in [4s, 10s] { turn_after(tab, time) }
  expect tab.texts(css(".speeds .figure")) == ["60", "30"]
  expect tab.texts(css(".verdict p")) == ["Mirrored, you read at 50% of your forward speed."]
  expect tab.texts(css(".words .figure")) == ["–", "–"]
  tab.click("Progress")
  expect tab.texts(css(".speeds .figure")) == ["60", "30"]
}
