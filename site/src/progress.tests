import test_tabs { BrowserTab, css, open_blank_tab, open_tab, role }
import ./player { look, open_after, paste_in, skim, table_rows, turn_after }
import ./rules/tally { Tally }

with test_tabs

fn lines(letters: Size, seconds: Size, found: Str, missed: Str, false_taps: Size = 0) -> Tally {
  Tally {
    letters,
    ms: seconds * 1000,
    found: found.char_list(),
    missed: missed.char_list(),
    false_taps,
  }
}

const three_tablets: List<Score> = [
  Score {
    return_way: :mirrored,
    forward: lines(50, 10, "ENZ", ""),
    back: lines(50, 30, "", "ENZ", false_taps: 1),
  },
  Score {
    return_way: :inverted,
    forward: lines(60, 20, "E", "Z", false_taps: 2),
    back: lines(40, 30, "E", "Z", false_taps: 1),
  },
  Score { return_way: :mirrored, forward: lines(60, 10, "NR", ""), back: lines(50, 15, "R", "N") },
]

fn open_progress(played: [Score]) -> BrowserTab {
  tab = open_after(played)
  tab.click("Progress")
  tab
}

test "the bars compare speed and misses in each direction" {
  tab = open_progress(three_tablets)
  expect tab.is_visible("You read mirror writing at 133 letters a minute")
  expect tab.texts(css(".speeds .label")) == ["Forward", "Mirrored", "Upside down"]
  expect tab.texts(css(".speeds .figure")) == ["255", "133", "80"]
  expect tab.texts(css(".misses .figure")) == ["1 of 7", "4 of 5", "1 of 2"]
  expect tab.attribute(css(".speeds .inverted rect"), "width") == "31"
  expect tab.attribute(css(".misses .mirrored rect"), "width") == "80"
}

test "the mirrored line joins the mirrored tablets, and skips the one between" {
  tab = open_progress(three_tablets)
  expect tab.texts(css(".trend .speed")) == ["0", "100", "200", "300", "400"]
  segment = css(".series.mirrored line:last-of-type")
  expect ["x1", "y1", "x2", "y2"].filter_map(name => tab.attribute(segment, name))
    == ["16.7%", "75.0%", "83.3%", "50.0%"]
  expect tab.attribute(css(".series.inverted circle"), "cy") == "80.0%"
  expect tab.count(css(".series.forward circle")) == 3
}

test "the scale has room for a return line that's faster than any forward one" {
  swift = Score {
    return_way: :inverted,
    forward: lines(10, 10, "", ""),
    back: lines(25, 10, "", ""),
  }

  tab = open_progress([swift])
  expect tab.texts(css(".trend .speed")).last() == "200"
  expect tab.attribute(css(".series.inverted circle"), "cy") == "25.0%"
  expect tab.attribute(css(".speeds .forward rect"), "width") == "40"
}

fn answered(score: Score, forward: (Size, Size), back: (Size, Size)) -> Score {
  Score {
    ..score,
    forward: Tally { ..score.forward, right_answers: forward.0, wrong_answers: forward.1 },
    back: Tally { ..score.back, right_answers: back.0, wrong_answers: back.1 },
  }
}

// The second's mirrored speed is unconfirmed, and so is the third's forward speed.
const quizzed: List<Score> = [
  answered(three_tablets[0], (2, 0), (2, 0)),
  answered(Score { ..three_tablets[0], back: lines(50, 8, "E", "NZ") }, (2, 0), (1, 1)),
  answered(three_tablets[2], (0, 1), (1, 0)),
  three_tablets[1],
]

test "an unconfirmed speed is left out of the bars and the headline, but its misses count" {
  tab = open_progress(quizzed)
  expect tab.is_visible("You read mirror writing at 133 letters a minute")
  expect tab.texts(css(".speeds .figure")) == ["240", "133", "80"]
  expect tab.attribute(css(".speeds .forward rect"), "width") == "100"
  expect tab.texts(css(".misses .figure")) == ["1 of 10", "6 of 8", "1 of 2"]
  expect tab.texts(css(".words .figure")) == ["4 of 5", "4 of 5", "–"]
  expect tab.attribute(css(".words .mirrored rect"), "width") == "80"
}

test "an unconfirmed speed is a hollow dot that the line passes by, and the table marks it" {
  tab = open_progress(quizzed)
  hollow = css(".series.mirrored .hollow")
  expect ["cx", "cy", "data-tip"].filter_map(name => tab.attribute(hollow, name))
    == ["37.5%", "6.3%", "Mirrored: 375, unconfirmed"]
  segment = css(".series.mirrored line:last-of-type")
  expect ["x1", "y1", "x2", "y2"].filter_map(name => tab.attribute(segment, name))
    == ["12.5%", "75.0%", "62.5%", "50.0%"]
  expect tab.count(css(".series .hollow")) == 2 and tab.count(css(".series circle")) == 8
  expect tab.texts(css(".trend li")).last() == "Unconfirmed: a word was missed"
  expect table_rows(tab) == [
    "4 | Upside down | 180 | 80 | 2 | 2 | 3 | –",
    "3 | Mirrored | 360 unconfirmed | 200 | 3 | 1 | 0 | 1 of 2",
    "2 | Mirrored | 300 | 375 unconfirmed | 4 | 2 | 0 | 3 of 4",
    "1 | Mirrored | 300 | 100 | 3 | 3 | 1 | 4 of 4",
  ]
}

test "the table's last column is in view at every width" {
  set_time_limit(120s)
  tab = open_progress(quizzed)
  for width in [320, 769, 800, 896, 991, 992, 1280] {
    tab.resize(width, 800)
    (panel, words) = (tab.bounding_box(css(".panel > header")), css("tbody tr > :last-child"))
    expect tab.bounding_boxes(words).all(cell => cell.x + cell.width < panel.x + panel.width + 1.0)
  }
}

test "the words chart covers the last 20 tablets" {
  tab = open_progress(quizzed[..2] + List.filled(19, quizzed[0]))
  expect tab.texts(css(".words .figure")) == ["40 of 40", "39 of 40"]
}

test "old tablets drop out of the charts" {
  tab = open_progress(three_tablets + List.filled(19, three_tablets[2]))
  expect tab.is_visible("The charts cover your last 20 tablets.")
  expect tab.texts(css(".speeds .figure")) == ["360", "200"]
  expect tab.texts(css(".trend .tablet")).last() == "22"
  expect tab.count(css(".series.forward circle")) == 20
  expect tab.is_visible("Your mirror reading has gone from 150 to 200 letters a minute")
  expect tab.is_visible("You hardly notice a reversed N")
}

test "looking at an empty chart pauses the tablet, and leads back to it" {
  tab = open_tab("/")
  tab.click("Start plowing")
  tab.click("Progress")
  tab.click("Go to the tablet")
  expect tab.is_visible("The ox is resting")
}

test "the letters that slip past are named, worst first" {
  tab = open_progress(three_tablets)
  expect tab.is_visible("You hardly notice a reversed Z or N")
  expect tab.texts(css(".letters small"))[..5]
    == ["missed 3 of 4", "missed 2 of 4", "missed 1 of 4", "missed 0 of 2", "not met"]
  expect tab.attribute(css(".letters li:nth-child(3) .stone"), "aria-label") == "E"
  expect tab.count(css(".letters .hardly-noticed")) == 2

  worst = ".letters li:first-child"
  drawn = [1, 2].filter_map(n => tab.attribute(css("{worst} span:nth-child({n}) path"), "d"))
  expect drawn == ["M-4 -6L4 -6L-4 6L4 6", "M4 -6L-4 -6L4 6L-4 6"]
  (gauge, filled) =
    (tab.bounding_box(css("{worst} .gauge")), tab.bounding_box(css("{worst} .gauge div")))
  expect (filled.width / gauge.width * 100.0).round() == 75.0
}

test "a new tablet favors the letter that's missed most" {
  tab = open_progress(three_tablets)
  paste_in(tab, "Lazy frogs kept back lazy frogs kept")
  tab.click("Start plowing")
  expect look(tab, :forward).filter(seen => seen.is_flipped).map(seen => seen.sign) == ['Z']
}

fn misses(letters: Str) -> Score {
  Score { return_way: :mirrored, forward: lines(50, 10, "", letters), back: lines(50, 10, "", "") }
}

test "only the last 20 tablets decide which letters are named and favored" {
  tab = open_progress([misses("ZZZ"), misses("KK")] + List.filled(19, misses("")))
  expect tab.is_visible("You hardly notice a reversed K")

  // Ten letters can be matched here, so chance alone wouldn't choose the same one each time.
  for _ in 0..4 {
    paste_in(tab, "Lazy frogs kept back lazy frogs kept")
    tab.click("Start plowing")
    expect look(tab, :forward).filter(seen => seen.is_flipped).map(seen => seen.sign) == ['K']
  }
}

test "made-up tablets favor a letter that's hardly noticed too" {
  set_time_limit(120s)
  tab = open_after([misses("EEEEEE")])
  for _ in 0..5 {
    skim(tab)
    expect tab.count(css(".sign[aria-label='E, missed']")) == 2
    tab.press("enter")
  }
}

test "a tablet that's played is saved once, under its own way and with its own figures" {
  tab = open_after(three_tablets + [three_tablets[0]])

  // The lines have 9 and 6 letters and digits, and only the two Ns can be flipped.
  paste_in(tab, "12 town, 350 to a man!")
  tab.click("Start plowing")
  for letter in ["N", "T", "W"] { tab.click(letter) }
  turn_after(tab, 3s)
  turn_after(tab, 9s)
  expect tab.is_visible("Upside down, you read at 22% of your forward speed.")
  tab.press("down")
  tab.reload()
  tab.click("Progress")
  expect table_rows(tab)[0] == "5 | Upside down | 180 | 40 | 1 | 1 | 2 | –"
  expect tab.texts(css(".misses .figure")) == ["1 of 11", "7 of 8", "2 of 3"]
}

test "the table lists every tablet, newest first" {
  tab = open_progress(three_tablets)
  expect table_rows(tab) == [
    "3 | Mirrored | 360 | 200 | 3 | 1 | 0 | –",
    "2 | Upside down | 180 | 80 | 2 | 2 | 3 | –",
    "1 | Mirrored | 300 | 100 | 3 | 3 | 1 | –",
  ]
}

test "erasing asks first, and then starts again from a mirrored tablet" {
  tab = open_progress(three_tablets)
  tab.click("Erase my progress")
  expect tab.has_text(css("dialog"), "empty charts")
    and not tab.has_text(css("dialog"), "your text")
  tab.click("Cancel")
  expect table_rows(tab).size == 3
  tab.click("Erase my progress")
  tab.click("Erase")
  tab.click("Go to the tablet")
  expect tab.is_visible("Tablet 1") and tab.has_text(css(".signpost"), "in mirror writing")
}

test "saved progress that can't be read doesn't stop the game" {
  tab = open_tab("/")
  tab.store(:local, "ox-plows.scores", `{"scores": [{"return_way": "sideways"}]}`)
  tab.reload()
  expect tab.is_visible("Tablet 1")
}

const afresh = "Your saved progress couldn't be read, so you're starting afresh."

test "unreadable progress is owned up to until a tablet is finished, and a copy is kept" {
  cut_short = `{"scores": [{"return_way": "mirr`
  tab = open_tab("/")
  expect tab.is_visible("Tablet 1") and not tab.is_visible(afresh)
  tab.store(:local, "ox-plows.scores", cut_short)
  for _ in 0..2 {
    tab.reload()
    expect tab.is_visible("Tablet 1") and tab.is_visible(afresh)
  }

  tab.click("Progress")
  expect tab.is_visible(afresh)
  tab.click("Go to the tablet")
  skim(tab)
  expect not tab.is_visible(afresh)
  tab.reload()
  expect not tab.is_visible(afresh)
  tab.click("Progress")
  expect table_rows(tab).size == 1
  expect tab.stored(:local, "ox-plows.scores.unread") == cut_short
}

// A tablet as it was saved before there were questions, or any line could be untimed.
const oldest_save = `{"scores":[{"return_way":"mirrored",`
  + `"forward":{"letters":35,"ms":20000,"found":["E"],"missed":["Z"],"false_taps":1},`
  + `"back":{"letters":26,"ms":21000,"found":[],"missed":["E","Z"],"false_taps":0}}]}`

test "a tablet that was saved before there were questions keeps its speeds, and they count" {
  tab = open_blank_tab()
  tab.store(:local, "ox-plows.scores", oldest_save.replace("21000", "26000"))
  tab.visit("/")
  tab.click("Progress")
  expect tab.is_visible("You read mirror writing at 60 letters a minute")
    and not tab.is_visible(afresh)
  expect tab.texts(css(".speeds .figure")) == ["105", "60"]
  expect tab.texts(css(".words .figure")) == ["–", "–"]
  expect tab.count(css(".series circle")) == 2 and tab.count(css(".hollow")) == 0
  expect table_rows(tab) == ["1 | Mirrored | 105 | 60 | 1 | 3 | 1 | –"]
}

test "however saved progress is damaged, it either opens or the player is told" {
  set_time_limit(120s)
  cuts = List.filled_by(oldest_save.size / 16, n => "{oldest_save.first_bytes(n * 16)}")
  changes = [("mirrored", "forward"), ("35", "-35"), (`"Z"`, "7"), ("back", "bach"), ("]}", "]}]")]
  tab = open_blank_tab()
  for text in cuts + changes.map(((from, to)) => oldest_save.replace(from, to)) {
    tab.store(:local, "ox-plows.scores", text)
    tab.visit("/")
    expect tab.is_visible("Tablet 1") and tab.is_visible(afresh)
  }

  tab.store(:local, "ox-plows.scores", oldest_save)
  tab.visit("/")
  expect tab.is_visible("Tablet 2") and not tab.is_visible(afresh)
  tab.click("Progress")
  expect table_rows(tab) == ["1 | Mirrored | 105 | 74 | 1 | 3 | 1 | –"]
}

test "the message goes with the first tablet, even if that can't be saved" {
  tab = open_blank_tab()
  tab.store(:local, "ox-plows.scores", "[")
  tab.set_storage_full(true)
  tab.visit("/")
  expect tab.is_visible(afresh)
  skim(tab)
  expect not tab.is_visible(afresh) and tab.count(role(:alert), showing: "couldn't be saved") == 1
}
