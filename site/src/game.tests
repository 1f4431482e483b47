import test_tabs { css, open_tab, role, wait }
import ./player {
  answer_from, furrows, give_up_text, open_at, paste_in, read_tablet, skim, turn_after,
}

with test_tabs

const poem = """
  The curfew tolls the knell of parting day,
  The lowing herd wind slowly o’er the lea,
  The plowman homeward plods his weary way, 🐂
  And leaves the world to darkness and to me.
  """

test "the strokes of a pasted text spell its preview exactly, across tablets" {
  set_time_limit(120s)
  tab = open_tab("/")
  tab.click("Your own text")
  tab.type("Text to carve", poem)
  accepted = "THE CURFEW TOLLS THE KNELL OF PARTING DAY, THE LOWING HERD WIND SLOWLY O'ER THE LEA, "
    + "THE PLOWMAN HOMEWARD PLODS HIS WEARY WAY, AND LEAVES THE WORLD TO DARKNESS AND TO ME."
  expect tab.texts(css(".accepted")) == [accepted]
  expect tab.has_text(css(".left-out"), "left out: 🐂")
  tab.click("Carve it")

  var read_back = ""
  for _ in 0..2 {
    expect tab.is_visible("Use made-up sentences")
    read_back += read_tablet(tab, :mirrored)
    tab.click("Next tablet, mirrored")
  }

  expect read_back == accepted
  expect not tab.is_visible("Use made-up sentences")
}

test "a long text goes on to its end, whichever way each tablet runs and however wide it is" {
  set_time_limit(120s)
  tab = open_at(:inverted)
  paste_in(tab, furrows(42))
  var read_back = read_tablet(tab, :inverted)
  tab.click("Next tablet, mirrored")
  read_back += read_tablet(tab, :mirrored)
  tab.resize(390, 800)
  tab.click("Or have it mirrored")
  expect tab.count(css(".line")) == 10
  read_back += read_tablet(tab, :mirrored)
  tab.click("Next tablet, upside down")
  expect tab.is_visible("Tablet 7, from your own text")
  read_back += read_tablet(tab, :inverted)
  expect read_back == furrows(42)

  tab.click("Next tablet, mirrored")
  expect tab.is_visible("Tablet 8")
}

test "erasing progress drops the rest of a pasted text" {
  tab = open_at(:inverted)
  paste_in(tab, furrows(42))
  expect tab.is_visible("Tablet 4, from your own text")
  tab.click("Progress")
  tab.click("Erase my progress")
  expect tab.has_text(css("dialog"), "The rest of your text will be dropped.")
  tab.click("Erase")
  tab.click("Go to the tablet")
  expect tab.is_visible("Tablet 1")
  expect not read_tablet(tab, :mirrored).contains("FURROW")
}

test "after a finished tablet, erasing warns of dropping my text only if some is left" {
  (count, is_any_left) = each((Size(4), false), (20, true))
  tab = open_tab("/")
  paste_in(tab, furrows(count))
  skim(tab)
  for button in ["Progress", "Erase my progress"] { tab.click(button) }
  expect tab.has_text(css("dialog"), "The rest of your text will be dropped.") == is_any_left
}

test "a second text replaces the rest of the first, unless it's refused" {
  set_time_limit(120s)
  tab = open_tab("/")
  paste_in(tab, furrows(20))
  var read_back = read_tablet(tab, :mirrored)
  if each(true, false) {
    paste_in(tab, "The ox needs a rest")
    expect read_tablet(tab, :mirrored) == "THE OX NEEDS A REST"
  } else {
    paste_in(tab, "Wait, a mammoth?")
    tab.click("Cancel")
    tab.click("Next tablet, mirrored")
    read_back += read_tablet(tab, :mirrored)
    expect read_back == furrows(20)
  }

  tab.click("Next tablet, mirrored")
  expect tab.is_visible("Tablet 3")
}

test "a change of text keeps an unfinished tablet's way, and follows on from a finished one's" {
  set_time_limit(120s)
  tab = open_at(:inverted)
  skim(tab)
  tab.click("Or have it upside down")
  paste_in(tab, furrows(4))
  expect tab.has_text(css(".signpost"), "upside down")
  give_up_text(tab)
  expect tab.has_text(css(".signpost"), "upside down")
  skim(tab)
  paste_in(tab, furrows(4))
  expect tab.has_text(css(".signpost"), "in mirror writing")
}

test "a tablet's figures count each direction's letters, time, finds and false taps" {
  tab = open_tab("/")

  // The lines have 18, 18 and 10 letters, and only the two Ns can be flipped.
  text = "Without a town a youth may wait a month to aim at a mammoth"
  paste_in(tab, text)
  tab.click("Start plowing")
  tab.double_click("N")
  tab.click("Y")
  turn_after(tab, 6s)
  wait(10s)
  tab.click("Pause")
  wait(5m)
  tab.click("Plow on")
  turn_after(tab, 7s)
  expect tab.texts(css(".line-speeds .figure")) == ["180", "64"]
  expect tab.texts(css(".line-speeds .mirrored .label")) == ["Line 2 ←"]
  expect tab.is_visible("N, found")
    and tab.is_visible("N, missed")
    and tab.is_visible("Y, false tap")

  turn_after(tab, 8s)
  answer_from(tab, text)
  expect tab.texts(css(".verdict > *")) == [
    "You found 1 of 2",
    "Mirrored, you read at 53% of your forward speed.",
    "You made 1 false tap.",
  ]
  expect tab.texts(css(".speeds .figure")) == ["120", "64"]
  expect tab.texts(css(".misses .figure")) == ["0 of 1", "1 of 1"]
  expect tab.attribute(css(".speeds .mirrored rect"), "width") == "53"
  expect tab.attribute(css(".misses .mirrored rect"), "width") == "100"
}

test "a text with nothing to find is refused, and the tablet in play is kept" {
  tab = open_tab("/")
  tab.click("Start plowing")
  turn_after(tab, 1s)
  paste_in(tab, "Wait, a mammoth? 12345")
  expect tab.has_text(role(:alert), "nothing to find")
  tab.type("Text to carve", "абвгдежзиклмнопрст")
  expect tab.is_disabled("Carve it") and tab.count(role(:alert)) == 0
  expect tab.has_text(css(".left-out"), "п р and 2 more")

  tab.press("escape")
  expect tab.is_visible("Line 2 of 6") and tab.is_visible("Plow on")
  tab.click("Your own text")
  expect tab.value("Text to carve") == "абвгдежзиклмнопрст"
}

test "a whole chapter can be pasted, and given up" {
  set_time_limit(120s)
  tab = open_tab("/")
  tab.click("Your own text")
  tab.paste("Text to carve", "The quick brown ox jumps over the lazy dog. ".repeat(2000))
  whole = List.filled(2000, "THE QUICK BROWN OX JUMPS OVER THE LAZY DOG.").join(" ")
  expect tab.texts(css(".accepted")) == [whole]
  tab.click("Carve it")
  give_up_text(tab)
  skim(tab)
  tab.click("Next tablet, mirrored")
  expect not tab.is_visible("Use made-up sentences")
}

test "the preview names each character that it leaves out" {
  tab = open_tab("/")
  tab.click("Your own text")
  tab.paste("Text to carve", "Figs cost 5€ or £4")
  expect tab.texts(css(".accepted")) == ["FIGS COST 5 OR 4"]
  expect tab.texts(css(".left-out"))
    == ["The alphabet has no sign for these, so they're left out: € £"]
}

test "a second text that's pasted isn't joined to the first" {
  tab = open_tab("/")
  paste_in(tab, "The first text is here")
  tab.click("Your own text")
  tab.paste("Text to carve", "And here is the second")
  expect tab.texts(css(".accepted")) == ["AND HERE IS THE SECOND"]
}

test "a text that was carved and given up can be brought back as it was typed" {
  tab = open_tab("/")
  paste_in(tab, "The first text is here")
  give_up_text(tab)
  tab.click("Your own text")
  tab.click("Bring back the last text")
  expect tab.value("Text to carve") == "The first text is here" and tab.is_focused("Text to carve")
  expect not tab.is_visible("Bring back the last text")
}

test "a later tablet with nothing to find is still carved, and says so at its end" {
  tab = open_tab("/")
  paste_in(tab, "N".repeat(24 * 6) + "1234567890".repeat(3))
  skim(tab)
  tab.click("Next tablet, mirrored")
  expect read_tablet(tab, :mirrored) == "1234567890".repeat(3)
  expect tab.is_visible("There were none to find")
}
