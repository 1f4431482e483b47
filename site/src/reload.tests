import test_tabs { BrowserTab, css, open_blank_tab, open_tab, role }
import ./player {
  Seen, furrows, give_up_text, look, note_choices, paste_in, plow, read_tablet, skim, spelled,
  turn_after, walk_lines,
}

with test_tabs

test "a pasted text is still there after a reload" {
  tab = open_tab("/")
  paste_in(tab, "The ox needs a rest")
  tab.reload()
  expect read_tablet(tab, :mirrored) == "THE OX NEEDS A REST"
}

test "finished tablets spell a text once and whole, whenever the page is reloaded" {
  set_time_limit(120s)
  moment = each("typed", "carved", "begun", "finished", "next")
  tab = open_tab("/")
  tab.click("Your own text")
  tab.paste("Text to carve", furrows(17))
  if moment == "typed" {
    tab.reload()
    tab.click("Your own text")
    expect tab.value("Text to carve") == furrows(17)
  }

  tab.click("Carve it")
  if moment == "begun" {
    tab.click("Start plowing")
    turn_after(tab, 1s)
  }

  if moment is "carved" | "begun" { tab.reload() }
  var read_back = read_tablet(tab, :mirrored)
  if moment != "finished" { tab.click("Next tablet, mirrored") }
  if moment is "finished" | "next" { tab.reload() }
  expect tab.is_visible("Tablet 2, from your own text")
  read_back += read_tablet(tab, :mirrored)
  expect read_back == furrows(17)
}

test "a reload keeps the space that a later tablet starts with" {
  tab = open_tab("/")
  rest = " AND SO THE OX CAME TO THE END OF THE FIELD"
  paste_in(tab, "N".repeat(24 * 6) + rest)
  skim(tab)
  tab.reload()
  expect read_tablet(tab, :mirrored) == rest
}

test "a reload doesn't bring back a text that's done with" {
  tab = open_tab("/")
  skim(tab)
  paste_in(tab, "The ox needs a rest")
  tab.reload()
  expect tab.is_visible("Use made-up sentences")
  match each("read", "given up", "erased") {
    "read" => skim(tab)
    "given up" => give_up_text(tab)
    else => for button in ["Progress", "Erase my progress", "Erase"] { tab.click(button) }
  }

  tab.reload()
  expect not tab.is_visible("Use made-up sentences")
  tab.click("Your own text")
  expect tab.value("Text to carve") == ""
}

test "giving up a text asks first, and anything but a yes changes nothing" {
  set_time_limit(120s)
  tab = open_tab("/")
  paste_in(tab, "The ox needs a rest. ".repeat(40))
  skim(tab)
  tab.click("Next tablet, mirrored")
  tab.reload()
  unread = tab.stored(:session, "ox-plows.unread")
  for no in ["cancel", "escape", "enter", "reload"] {
    tab.click("Use made-up sentences")
    expect tab.has_text(css("dialog"), "The rest of your text will be dropped.")
    match no {
      "cancel" => tab.click("Keep my text")
      "reload" => tab.reload()
      else => tab.press(no)
    }

    expect tab.count(css("dialog")) == 0 and tab.is_visible("Tablet 2, from your own text")
    expect tab.stored(:session, "ox-plows.unread") == unread
  }

  give_up_text(tab)
  expect tab.is_visible("Tablet 2")
  expect not read_tablet(tab, :mirrored).contains("NEEDS A REST")
}

test "a no leaves a half-read tablet as it was, and the text goes on from it" {
  set_time_limit(120s)
  tab = open_tab("/")
  paste_in(tab, furrows(17))
  var read_back = read_tablet(tab, :mirrored)
  tab.click("Next tablet, mirrored")
  tab.click("Start plowing")
  before = look(tab, :forward)
  tab.click("Pause")
  tab.click("Use made-up sentences")
  tab.click("Keep my text")
  tab.click("Plow on")
  expect look(tab, :forward) == before
  tab.reload()
  read_back += read_tablet(tab, :mirrored)
  expect read_back == furrows(17)
}

test "a double click on the link doesn't answer its question, on any screen" {
  set_time_limit(120s)
  (width, height) = each((320, 560), (390, 844), (768, 1024), (1280, 800))
  tab = open_tab("/")
  tab.resize(width, height)
  paste_in(tab, furrows(17))
  tab.double_click("Use made-up sentences")
  tab.reload()
  expect tab.is_visible("Tablet 1, from your own text")
}

test "two tabs each keep their own text" {
  (first, second) = (open_tab("/"), open_tab("/"))
  paste_in(first, "The first text is here")
  paste_in(second, "And here is the second")
  for tab in [first, second, first] { tab.reload() }
  expect read_tablet(first, :mirrored) == "THE FIRST TEXT IS HERE"
  expect read_tablet(second, :mirrored) == "AND HERE IS THE SECOND"
}

test "a text that can't be kept is still carved, and the player is told" {
  tab = open_blank_tab()
  tab.set_storage_full(true)
  tab.visit("/")
  expect tab.count(role(:alert), showing: "couldn't be saved") == 0
  paste_in(tab, "The ox needs a rest")
  expect tab.count(role(:alert), showing: "couldn't be saved") == 1
  expect read_tablet(tab, :mirrored) == "THE OX NEEDS A REST"
}

test "the end of a word that the last tablet broke off isn't asked about, even after a reload" {
  set_time_limit(120s)
  moment = each("never", "finished", "next", "new text")
  tab = open_tab("/")

  // The second tablet's lines are SHARE PLOW AS and WORLDS FIGS, so a whole SHARE makes it four.
  rest = "SHARE PLOW AS WORLDS FIGS"
  paste_in(tab, "N".repeat(24 * 6) + rest)
  skim(tab)
  if moment != "finished" { tab.click("Next tablet, mirrored") }
  if moment == "new text" { paste_in(tab, rest) }
  if moment != "never" {
    for _ in 0..2 { tab.reload() }
  }

  tab.click("Start plowing")
  plow(tab)
  expect tab.is_visible("Question 1 of {if moment == "new text" { 4 } else { 2 }}")
}

// Plays a tablet whose SHARE ends a word that began on an earlier one, and returns its lines.
fn play_the_end_of_a_word(tab: BrowserTab) -> List<List<Seen>> {
  tab.click("Start plowing")
  lines = walk_lines(tab, :mirrored, direction => look(tab, direction))
  expect lines.map(line => spelled(line)) == ["SHARE PLOW AS ", "WORLDS FIGS"]
  asked = note_choices(tab, spelled(lines.flatten())).right
  expect asked == ["PLOW", "WORLDS"] or asked == ["FIGS", "PLOW"]
  lines
}

test "a word that began two tablets ago isn't asked, after new letters, a refusal and a reload" {
  set_time_limit(120s)
  tab = open_tab("/")
  paste_in(tab, "N".repeat(288) + "share plow as worlds figs")
  for _ in 0..2 {
    skim(tab)
    tab.click("Next tablet, mirrored")
  }

  tab.type("Letters to practice", "s")
  paste_in(tab, "Wait, a mammoth?")
  expect tab.has_text(role(:alert), "nothing to find")
  tab.click("Cancel")
  tab.reload()
  expect tab.is_visible("Tablet 3, from your own text")
  expect tab.stored(:session, "ox-plows.unread") == `"SHARE PLOW AS WORLDS FIGS"`
  expect tab.stored(:session, "ox-plows.mid-word") == "true"
  lines = play_the_end_of_a_word(tab)
  expect lines.map(line => spelled(line.filter(seen => seen.is_flipped))) == ["S", "S"]
}

test "a tab's saved place opens mid-word, and is cleared once its text is finished" {
  tab = open_blank_tab()
  tab.store(:session, "ox-plows.unread", `"SHARE PLOW AS WORLDS FIGS"`)
  tab.store(:session, "ox-plows.mid-word", "true")
  tab.visit("/")
  expect tab.is_visible("Tablet 1, from your own text")
  _ = play_the_end_of_a_word(tab)
  expect tab.stored(:session, "ox-plows.unread") == `""`
  expect tab.stored(:session, "ox-plows.mid-word") == "false"
}
