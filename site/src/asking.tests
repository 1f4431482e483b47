// The questions that follow a tablet, and what their answers do.
import test_tabs { BrowserTab, css, open_tab, role, wait }
import ./player {
  answer_from, begin_hello, choices, four_lines, let_the_ox_rest, look, note_choices, open_at,
  paste_in, play_hello, plow, shrug, skim, read_tablet, right_choice, spelled, start, table_rows,
  turn_after, walk_lines,
}
import ./rules/sentences { vocabulary }

with test_tabs

const forward_words: List<Text> = ["LAZY", "QUEEN", "BURIED", "PROUD", "JUDGE", "SEIZED"]
const return_words: List<Text> = ["JARS", "FIGS", "BRONZE", "PLOW"]

fn plow_four_lines() -> BrowserTab {
  tab = start(four_lines)
  for time in [10s, 6s, 10s, 20s] { turn_after(tab, time) }
  tab
}

test "four untimed questions follow the last turn, and right answers confirm both speeds" {
  tab = plow_four_lines()
  first = choices(tab)
  wait(5m)
  tab.click("Progress")
  expect tab.count(css(".fallow")) == 1
  tab.click("Tablet")
  expect choices(tab) == first

  var offered = Set<Text>(), asked = List<Text>()
  for _ in 0..4 {
    expect tab.is_visible("Which of these words was on the tablet?")
    expect tab.count(css(".lines .glyph")) == 0
    offered.extend(choices(tab))
    asked.push(right_choice(tab, four_lines))
    tab.click(right_choice(tab, four_lines))
  }

  expect offered.size == 16
  expect [forward_words, return_words].all(words => asked.count(word => words.has(word)) == 2)
  expect tab.count(css(".signs")) == 4
  expect tab.texts(css(".speeds .figure")) == ["105", "60"]
  expect tab.texts(css(".verdict p")) == ["Mirrored, you read at 57% of your forward speed."]
  expect tab.texts(css(".words .figure")) == ["2 of 2", "2 of 2"]
  tab.click("Progress")
  expect tab.is_visible("You read mirror writing at 60 letters a minute")
}

test "a reload before the last answer starts the tablet again, and saves nothing" {
  tab = start(four_lines)
  for time in [10s, 6s] { turn_after(tab, time) }
  tab.click("Pause")
  expect tab.count(css(".lines .glyph")) == 0
  tab.click("Plow on")
  expect tab.count(css(".signs")) == 3
  for time in [10s, 20s] { turn_after(tab, time) }
  for _ in 0..3 { tab.click(right_choice(tab, four_lines)) }
  tab.reload()
  expect tab.is_visible("Tablet 1, from your own text")
  tab.click("Progress")
  expect tab.count(css(".fallow")) == 1
  tab.click("Tablet")
  expect read_tablet(tab, :mirrored) == four_lines.upper_ascii()
}

test "a new text before the last answer replaces the tablet, keeps its way, and saves nothing" {
  tab = open_at(:inverted)
  paste_in(tab, "Hello world")
  tab.click("Start plowing")
  plow(tab)
  tab.click("I don't know")
  paste_in(tab, "Lazy queen plows figs")
  expect tab.is_visible("Tablet 4, from your own text")
  expect tab.has_text(css(".signpost"), "upside down")
  tab.click("Start plowing")
  plow(tab)
  expect tab.is_visible("Question 1 of 4")
}

test "a tablet with nothing to ask one way has no questions, and its speeds count" {
  tab = start("Plow, plows")
  for time in [4s, 10s] { turn_after(tab, time) }
  expect tab.texts(css(".speeds .figure")) == ["60", "30"]
  expect tab.texts(css(".verdict p")) == ["Mirrored, you read at 50% of your forward speed."]
  expect tab.texts(css(".words .figure")) == ["–", "–"]
  tab.click("Progress")
  expect tab.texts(css(".speeds .figure")) == ["60", "30"]
}

// Answers rightly, except for the first question on one of these words, which it returns.
fn miss_one(tab: BrowserTab, text: Str, words: [Text], is_guess: Bool) -> Text {
  while not words.has(right_choice(tab, text)) { tab.click(right_choice(tab, text)) }
  missed = right_choice(tab, text)
  tab.click(if is_guess { choices(tab).filter(word => word != missed)[0] } else { "I don't know" })
  expect tab.count(css(".question")) == 0 or not tab.screen().contains(missed)
  answer_from(tab, text)
  missed
}

test "one return word that isn't known leaves the mirrored speed unconfirmed" {
  tab = plow_four_lines()
  missed = miss_one(tab, four_lines, return_words, each(false, true))
  expect tab.texts(css(".speeds .figure")) == ["105", "60 unconfirmed"]
  expect tab.texts(css(".verdict p")) == ["Mirrored, you missed the word {missed}."]
  expect tab.texts(css(".words .figure")) == ["2 of 2", "1 of 2"]
  expect tab.count(css(".signs")) == 4

  tab.reload()
  tab.click("Progress")
  expect tab.texts(css(".speeds .figure")) == ["105", "–"]
  expect tab.texts(css(".misses .figure")) == ["2 of 2", "2 of 2"]
  expect table_rows(tab) == ["1 | Mirrored | 105 | 60 unconfirmed | 0 | 4 | 0 | 3 of 4"]
  expect tab.attribute(css(".series .hollow"), "data-tip") == "Mirrored: 60, unconfirmed"
  expect tab.is_visible("No mirrored speed has been confirmed yet")
}

test "a missed forward word takes away the percentage, and leaves the headline its speed" {
  tab = plow_four_lines()
  missed = miss_one(tab, four_lines, forward_words, true)
  expect tab.texts(css(".speeds .figure")) == ["105 unconfirmed", "60"]
  expect tab.texts(css(".verdict p")) == ["Forward, you missed the word {missed}."]
  tab.click("Progress")
  expect tab.texts(css(".speeds .figure")) == ["–", "60"]
  expect tab.is_visible("You read mirror writing at 60 letters a minute")
}

test "the result names every missed word, under its own direction" {
  tab = open_at(:inverted)
  paste_in(tab, "Lazy queen plows figs")
  skim(tab)
  [forward, back] = tab.texts(css(".verdict p")) else panic("each direction has a sentence")
  expect forward.replace("QUEEN and LAZY", "LAZY and QUEEN")
    == "Forward, you missed the words LAZY and QUEEN."
  expect back.replace("FIGS and PLOWS", "PLOWS and FIGS")
    == "Upside down, you missed the words PLOWS and FIGS."
}

test "the headline compares three tablets with three, once six speeds count" {
  set_time_limit(120s)
  tab = open_tab("/")
  for played, time in [10s, 10s, 5s, 1s, 5s, 3s, 2s] {
    begin_hello(tab)
    turn_after(tab, time)
    if played == 3 { _ = miss_one(tab, "Hello world", ["WORLD"], true) }
    answer_from(tab, "Hello world")
    if played == 5 {
      tab.click("Progress")
      expect tab.is_visible("You read mirror writing at 45 letters a minute")
      tab.click(role(:tab, "Tablet"))
    }
  }

  tab.click("Progress")
  expect tab.is_visible("Your mirror reading has gone from 36 to 90 letters a minute")
  expect tab.texts(css(".speeds .mirrored .figure")) == ["51"]
  expect tab.texts(css(".words .figure")) == ["7 of 7", "6 of 7"]
}

test "an unconfirmed speed is shown in its own result, and left out of Progress's bars" {
  set_time_limit(120s)
  tab = open_tab("/")
  for _ in 0..7 { play_hello(tab) }
  begin_hello(tab)
  turn_after(tab, 1s)
  _ = miss_one(tab, "Hello world", ["WORLD"], is_guess: false)
  expect tab.texts(css(".speeds .figure")) == ["60", "300 unconfirmed"]
  expect tab.texts(css(".speeds .unconfirmed .label")) == ["Mirrored"]
  expect tab.attribute(css(".speeds .forward rect"), "width") == "20"
  tab.click("Progress")
  expect tab.texts(css(".speeds .figure")) == ["60", "30"]
  expect tab.count(css(".speeds .unconfirmed")) == 0
  expect tab.texts(css(".words .figure")) == ["8 of 8", "7 of 8"]
  expect tab.is_visible("Your mirror reading has gone from 30 to 30 letters a minute")
}

test "the table sorts an unconfirmed speed by its figure, and puts a dash last either way" {
  set_time_limit(120s)
  tab = open_tab("/")
  play_hello(tab)
  begin_hello(tab)
  let_the_ox_rest(tab)
  turn_after(tab, 1s)
  answer_from(tab, "Hello world")
  begin_hello(tab)
  turn_after(tab, 2s)
  _ = miss_one(tab, "Hello world", ["WORLD"], is_guess: false)
  play_hello(tab, second_line: 5s)
  (first, second, third, fourth) = (
    "1 | Mirrored | 60 | 30 | 0 | 2 | 0 | 2 of 2",
    "2 | Mirrored | 60 | – | 0 | 2 | 0 | 2 of 2",
    "3 | Mirrored | 60 | 150 unconfirmed | 0 | 2 | 0 | 1 of 2",
    "4 | Mirrored | 60 | 60 | 0 | 2 | 0 | 2 of 2",
  )

  tab.click("Progress")
  tab.click("Return speed")
  expect table_rows(tab) == [first, fourth, third, second]
  tab.click("Return speed")
  expect table_rows(tab) == [third, fourth, first, second]
}

// Pastes a text and finishes its tablet, and returns the right answers in alphabetical order.
fn right_answers(tab: BrowserTab, text: Str) -> List<Text> {
  paste_in(tab, text)
  tab.click("Start plowing")
  plow(tab)
  offered = note_choices(tab, text)
  tab.click(css(".onward .primary"))
  offered.right
}

test "the words that weren't on the last tablet are the ones that are asked" {
  set_time_limit(120s)
  tab = open_tab("/")
  for _ in 0..3 {
    _ = right_answers(tab, four_lines)
    expect right_answers(
      tab,
      "The lazy baker buried six cups of figs. The proud king seized a bronze ring.",
    ) == ["BAKER", "CUPS", "KING", "RING"]
  }
}

test "the last tablet's words make up the number of questions, when no others are left" {
  set_time_limit(120s)
  tab = open_tab("/")
  _ = right_answers(tab, four_lines)
  text = "The lazy baker buried six jars of figs. The proud judge seized a bronze ring."
  asked = right_answers(tab, text)
  expect asked.size == 4 and asked.has("BAKER") and asked.has("RING")
  expect [forward_words, return_words].all(words => asked.count(word => words.has(word)) == 1)
  expect right_answers(tab, text).size == 4
}

const meadows = "The plowman and his ox dug up the big meadows. ".repeat(3)
const crops = "Plow, meadow, barley, millet, onions, garlic, lentils, turnips."

test "wrong choices come from the unread rest, which is still carved whole" {
  set_time_limit(120s)
  tab = start(meadows + crops)
  plow(tab)
  expect note_choices(tab, "PLOWMAN MEADOWS").wrong
    == ["BARLEY", "GARLIC", "LENTILS", "MILLET", "ONIONS", "TURNIPS"]
  tab.click("Next tablet, mirrored")
  expect read_tablet(tab, :mirrored) == crops.upper_ascii()
}

test "no wrong choice was on the tablet just played, finished or not, until a reload" {
  set_time_limit(120s)
  ending = each("next", "asking", "reload")
  tab = start("Garlic barley")
  plow(tab)
  if ending != "asking" {
    shrug(tab)

    // A tablet that's never started wasn't played.
    tab.click("Next tablet, mirrored")
  }

  if ending == "reload" { tab.reload() }
  paste_in(tab, meadows + crops)
  tab.click("Start plowing")
  plow(tab)
  offered = note_choices(tab, "PLOWMAN MEADOWS").wrong
  expect ["GARLIC", "BARLEY"].all(word => offered.has(word) == (ending == "reload"))
}

test "made-up tablets offer only words of their own vocabulary" {
  set_time_limit(120s)
  tab = open_tab("/")
  for _ in 0..2 {
    tab.click("Start plowing")
    text = spelled(walk_lines(tab, :mirrored, direction => look(tab, direction)).flatten())
    offered = note_choices(tab, text)
    expect offered.right.size == 4
    expect (offered.right + offered.wrong).all(word => vocabulary.has(word.char_list()))
    tab.click("Next tablet, mirrored")
  }
}
