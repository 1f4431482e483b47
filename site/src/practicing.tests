import test_tabs { BrowserTab, css, open_blank_tab, open_tab, role }
import ./player {
  announced_way, four_lines, furrows, look, look_at, open_at, paste_in, play_hello, read_lines,
  read_tablet, spelled, table_rows, turn_after,
}
import ./rules/tablet { ReturnWay }

with test_tabs

const box = "Letters to practice"

// Each target is named by its letter and its word, as in "J of JARS".
data Played { lines: List<Text> = [], targets: List<Text> = [] }

// Plays from the first line to the result without tapping, and says what was drawn.
fn play_on(tab: BrowserTab, way: ReturnWay = :mirrored) -> Played {
  var played = Played {}
  for line in read_lines(tab, way) {
    words = spelled(line).split(' ').list().map(word => "{word}")
    for at, seen in line {
      word = words[line[..at].count(earlier => earlier.sign == ' ')]
      if seen.is_flipped { played.targets.push("{seen.sign} of {word}") }
    }

    played.lines.push(spelled(line).trim())
  }

  played
}

fn play(tab: BrowserTab, way: ReturnWay = :mirrored) -> Played {
  tab.click("Start plowing")
  play_on(tab, way)
}

fn said(tab: BrowserTab) -> List<Text> { tab.texts(css(".practice p")) }

const one_way_note = "A letter is seldom flipped unless both directions have it."

test "the first three letters count, and the first two win a tablet with room for two" {
  tab = open_tab("/")
  expect said(tab).is_empty()
  tab.type(box, "p, P; 7 l g n")
  expect said(tab) == ["Practicing P, L and G"]
  paste_in(tab, four_lines)
  expect said(tab) == ["Practicing P, L and G", one_way_note]
  expect play(tab).targets == ["L of LAZY", "P of PROUD", "P of PLOW.", "L of PLOW."]
}

test "a text without my letter is carved as usual" {
  tab = open_tab("/")
  tab.type(box, "z")
  paste_in(tab, "Hello world")
  expect play(tab).targets == ["L of HELLO", "L of WORLD"]
}

test "a letter that's symmetric, or in one direction only, leaves its room to the next" {
  tab = open_tab("/")
  tab.type(box, "aqb")
  paste_in(tab, "The lazy queen buried a bronze jar")
  expect said(tab)
    == ["Practicing A, Q and B", "A can't be flipped, being the same both ways.", one_way_note]
  expect play(tab).targets == ["B of BURIED", "B of BRONZE"]
}

test "a box without letters names none" {
  tab = open_tab("/")
  tab.type(box, "q")
  expect said(tab) == ["Practicing Q"]
  tab.type(box, each("", " 7, é?"))
  expect said(tab).is_empty()
}

test "the game's keys are only letters in the box, and Enter there starts the tablet" {
  tab = open_tab("/")
  for key in ["p", "1", "q"] { tab.press_in(box, key) }
  expect tab.value(box) == "p1q" and tab.is_focused(box)
  tab.press("enter")
  expect tab.count(css(".line.open")) == 1
  tab.press("p")
  expect tab.is_focused("Plow on")
}

fn open_with_j_and_z() -> BrowserTab {
  tab = open_tab("/")
  paste_in(tab, four_lines)
  tab.type(box, "j z")
  tab
}

fn expect_j_and_z(played: Played) {
  expect played.lines
    == ["THE LAZY QUEEN BURIED", "SIX JARS OF FIGS. THE", "PROUD JUDGE SEIZED A", "BRONZE PLOW."]
  expect played.targets == ["Z of LAZY", "J of JARS", "J of JUDGE", "Z of BRONZE"]
    or played.targets == ["J of JARS", "J of JUDGE", "Z of SEIZED", "Z of BRONZE"]
}

test "a waiting tablet of my own text gets my letters, and keeps its lines in any window" {
  tab = open_tab("/")
  paste_in(tab, four_lines)
  tab.resize(each(1280, 390), 844)
  tab.type(box, "j z")
  expect said(tab) == ["Practicing J and Z", one_way_note]
  expect_j_and_z(play(tab))
}

test "misses count as usual, and hardly noticed letters get the room that mine leave" {
  set_time_limit(120s)
  tab = open_with_j_and_z()
  _ = play(tab)
  expect tab.is_visible("You found 0 of 4")
    and tab.texts(css(".words .figure")) == ["2 of 2", "2 of 2"]
  tab.click("Progress")
  expect tab.is_visible("You hardly notice a reversed J or Z")
  saved = tab.stored(:local, "ox-plows.scores")
  tab.click(role(:tab, "Tablet"))
  tab.click("Next tablet, mirrored")
  tab.type(box, "b")
  expect tab.stored(:local, "ox-plows.scores") == saved
  paste_in(tab, four_lines)
  targets = play(tab).targets.sorted()
  expect targets[..2] == ["B of BRONZE", "B of BURIED"]
  expect ["JJ", "ZZ"].has(targets[2..].map(target => target.first_bytes(1)).join(""))
}

// The two in PLOW sit side by side.
const p_and_l: List<Text> = ["L of LAZY", "P of PROUD", "P of PLOW.", "L of PLOW."]

test "a hardly noticed letter gets the room that mine leave, even right beside one of them" {
  set_time_limit(120s)
  tab = open_tab("/")
  paste_in(tab, "Hello world")
  _ = play(tab)
  tab.click("Next tablet, mirrored")
  is_typed_first = each(true, false)
  if is_typed_first { tab.type(box, "p") }
  paste_in(tab, four_lines)
  if not is_typed_first { tab.type(box, "p") }
  expect play(tab).targets == p_and_l
}

test "with an empty box, each hardly noticed letter gets a pair, even side by side" {
  set_time_limit(120s)
  tab = open_tab("/")
  tab.type(box, "pl")
  paste_in(tab, four_lines)
  _ = play(tab)
  tab.click("Progress")
  expect tab.is_visible("You hardly notice a reversed L or P")
  tab.click(role(:tab, "Tablet"))
  tab.click("Next tablet, mirrored")
  tab.type(box, "")
  paste_in(tab, four_lines)
  expect play(tab).targets == p_and_l
}

// Opens each line of a text's tablet, and returns its flipped letters. The tablet is left
// unfinished, so that the same letters stay hardly noticed.
fn flipped_by_line(tab: BrowserTab, text: Str) -> List<Text> {
  paste_in(tab, text)
  tab.click("Start plowing")
  lines = tab.count(css(".line"))
  for _ in 1..lines { turn_after(tab, 1s) }
  List.filled_by(lines, line => spelled(look_at(tab, line, :mirrored).filter(it => it.is_flipped)))
}

test "when no letter can be matched, the forward target is a hardly noticed one" {
  set_time_limit(120s)
  tab = open_tab("/")
  play_hello(tab)
  for _ in 0..8 {
    flipped = flipped_by_line(tab, "Lazy fog bank")
    expect flipped.size == 2 and flipped[0] == "L"
  }

  expect [0, 1].map(line => spelled(look_at(tab, line, :mirrored))) == ["LAZY ", "FOG BANK"]
}

test "once every letter has a pair, a hardly noticed one is the first to get another" {
  set_time_limit(120s)
  tab = open_tab("/")
  play_hello(tab)
  for _ in 0..5 {
    flipped = flipped_by_line(tab, "Owl at a mouth to tame ".repeat(4))
    expect flipped.size == 4
    for first in 0..2 {
      expect [flipped[first], flipped[first + 2]].sorted() == ["L", "LE"]
    }
  }
}

test "a letter that becomes hardly noticed in another tab gets a pair on the waiting tablet" {
  set_time_limit(120s)
  (waiting, other) = (open_tab("/"), open_tab("/"))
  waiting.type(box, "p")
  paste_in(waiting, four_lines)
  paste_in(other, "Hello world")
  _ = play(other)
  expect play(waiting).targets == p_and_l
}

test "a pause has no box and keeps the targets, and a reload keeps my letters" {
  set_time_limit(120s)
  tab = open_with_j_and_z()
  expect tab.is_visible(box)
  tab.click("Start plowing")
  first = look_at(tab, 0, :mirrored)
  turn_after(tab, 1s)
  second = look(tab, :mirrored)
  tab.click("Pause")
  expect not tab.is_visible(box) and said(tab).is_empty()
  tab.click("Plow on")
  expect look_at(tab, 0, :mirrored) == first and look(tab, :mirrored) == second
  tab.reload()
  expect tab.is_visible("Tablet 1, from your own text") and tab.is_visible("Practicing J and Z")
  expect_j_and_z(play(tab))
}

test "another tab's letters change a waiting tablet, but not one that's been started" {
  set_time_limit(120s)
  (started, waiting, typing) = (open_with_j_and_z(), open_tab("/"), open_tab("/"))
  paste_in(waiting, four_lines)
  started.click("Start plowing")
  is_paused = each(false, true)
  if is_paused { started.click("Pause") }
  typing.type(box, "pl")
  if is_paused { started.click("Plow on") }
  expect_j_and_z(play_on(started))
  expect waiting.value(box) == "pl" and waiting.is_visible("Practicing P and L")
  expect play(waiting).targets == ["L of LAZY", "P of PROUD", "P of PLOW.", "L of PLOW."]
  started.click("Next tablet, mirrored")
  expect said(started) == ["Practicing P and L"]
}

test "changing my letters skips and repeats none of a long text" {
  set_time_limit(120s)
  tab = open_tab("/")
  paste_in(tab, furrows(28))
  var read_back = ""
  for number in 1..=3 {
    for typed in ["f", "fr", "", "qr"] { tab.type(box, typed) }
    if number == 2 { tab.reload() }
    expect tab.is_visible("Tablet {number}, from your own text")
    read_back += read_tablet(tab, :mirrored)
    tab.click(css(".onward .primary"))
  }

  expect read_back == furrows(28) and tab.is_visible("Tablet 4")
}

test "a waiting made-up tablet gets my letters, and keeps its way" {
  set_time_limit(120s)
  tab = open_at(:inverted)
  tab.type(box, "jqp")
  flipped = play(tab, :inverted).targets.map(target => target.first_bytes(1))
  for letter in ["J", "Q", "P"] { expect flipped.count(it => it == letter) == 2 }
}

test "ten made-up tablets each have my letter flipped, and each starts by Enter" {
  set_time_limit(240s)
  (width, height) = each((1280, 800), (390, 844))
  tab = open_blank_tab()
  tab.resize(width, height)
  tab.visit("/")
  tab.type(box, "q")
  for _ in 0..10 {
    for control in [box, "Start plowing"] {
      place = tab.bounding_box(control)
      expect 0.0 <= place.y and place.y + place.height <= F64(height)
    }

    way = announced_way(tab)
    tab.press("enter")
    expect play_on(tab, way).targets.count(target => target.starts_with("Q")) == 2
    tab.click(css(".onward .primary"))
  }
}

test "letters that can't be kept are still practiced, and the player is told" {
  tab = open_tab("/")
  paste_in(tab, four_lines)
  tab.set_storage_full(true)
  tab.type(box, "j z")
  expect tab.has_text(css("body"), "couldn't be saved")
  expect_j_and_z(play(tab))
}

// A tablet as it was saved before there were letters to practice.
const save_with_answers = `{"scores":[{"return_way":"mirrored",`
  + `"forward":{"letters":35,"ms":20000,"found":["E"],"missed":["Z"],"false_taps":1,`
  + `"right_answers":2,"wrong_answers":0},`
  + `"back":{"letters":26,"ms":26000,"found":[],"missed":["E","Z"],"false_taps":0,`
  + `"right_answers":2,"wrong_answers":0}}]}`

test "older progress opens with an empty box, and my letters last until it's erased" {
  first = open_blank_tab()
  first.store(:local, "ox-plows.scores", save_with_answers)
  first.visit("/")
  figures = "1 | Mirrored | 105 | 60 | 1 | 3 | 1 | 4 of 4"
  expect first.value(box) == "" and said(first).is_empty()
  first.click("Progress")
  expect table_rows(first) == [figures]
  first.click("Erase my progress")
  expect not first.has_text(css("dialog"), "letters to practice")
  first.click("Cancel")
  first.click(role(:tab, "Tablet"))
  first.type(box, "nsz")
  first.close()

  tab = open_tab("/")
  expect said(tab) == ["Practicing N, S and Z"]
  tab.click("Progress")
  expect table_rows(tab) == [figures]
  tab.click("Erase my progress")
  expect tab.has_text(css("dialog"), "Your letters to practice will be cleared.")
  tab.click("Cancel")
  tab.click(role(:tab, "Tablet"))
  expect tab.value(box) == "nsz"
  for button in ["Progress", "Erase my progress", "Erase", "Go to the tablet"] { tab.click(button) }
  expect tab.value(box) == "" and said(tab).is_empty()
  tab.reload()
  expect tab.value(box) == "" and said(tab).is_empty()
}
