// Long runs of made-up tablets. Looking at each sign would take minutes, so these ask the page
// about a whole line at once.
import test_tabs { BrowserTab, css, open_blank_tab, open_tab, wait }
import ./player { Offered, announced_way, answer_from, note_choices, walk_lines }
import ./rules/accept { to_text }
import ./rules/shapes { Direction, lopsided_letters, outline, shape }

with test_tabs

// The open line in reading order, from its signs' names, which come just before the ox's.
fn open_line(tab: BrowserTab, direction: Direction) -> Text {
  rows = tab.screen().lines().map(row => "{row}")
  row = rows[(rows.find("[Turn the ox]") else panic("no line is open")) - 1]
  signs = row.replace(", disabled", "").replace("] [", "").replace("space", " ").char_list()
  from_left = signs[1..signs.size - 1].list()
  to_text(if direction == :forward { from_left } else { from_left.reversed() })
}

fn open_targets(tab: BrowserTab, direction: Direction) -> Int {
  flipped = lopsided_letters.map(letter => outline(shape(letter, direction, true)))
  tab.count(css(flipped.map(drawn => ".open .sign path[d='{drawn}']").join(", ")))
}

fn letters(text: Str) -> Int { text.char_list().count(sign => sign is 'A'..='Z') }

// Starts the waiting tablet and returns its lines. Each takes a second, with a tenth more for each
// letter and half a second for each target.
fn plow_evenly(tab: BrowserTab) -> List<Text> {
  way = announced_way(tab)
  tab.click("Start plowing")
  walk_lines(tab, way, direction => {
    line = open_line(tab, direction)
    wait(100ms * letters(line) + 500ms * open_targets(tab, direction))
    line
  })
}

// The forward lines and then the return lines.
fn by_direction(lines: [Text]) -> List<Text> {
  var sides: List<Text> = ["", ""]
  for number, line in lines { sides[number % 2] += line }
  sides
}

fn percentage(tab: BrowserTab) -> Int {
  words = tab.texts(css(".verdict p"))[0].words().list()
  [number] = words.filter_map(word => word.strip_suffix("%")?.to_int()) else panic("no percentage")
  number
}

test "at one pace both ways, made-up tablets give about the same speed each way" {
  set_time_limit(240s)
  (width, height) = each((1280, 800), (390, 844))
  typed = each("", "JPQ")
  tab = open_blank_tab()
  tab.resize(width, height)
  tab.set_reduced_motion(true)
  tab.visit("/")
  tab.type("Letters to practice", typed.lower_ascii())
  for _ in 0..20 {
    lines = plow_evenly(tab)
    answer_from(tab, lines.join(""))
    sides = by_direction(lines)
    expect lines.size == if width == 390 { 10 } else { 6 }
    expect (letters(sides[0]) - letters(sides[1])).abs() <= 3
    for letter in typed.chars {
      for side in [".line:not(.returning)", ".line.returning"] {
        expect tab.count(css("{side} [aria-label='{letter}, missed']")) > 0
      }
    }

    if width == 1280 { expect 95 <= percentage(tab) <= 105 }
    tab.click(css(".onward .primary"))
  }
}

// The words of four letters or more that this side has, and the other hasn't.
fn could_be_asked(side: Str, other: Str) -> List<Text> {
  words = to_text(side.char_list().filter(sign => sign is 'A'..='Z' | ' ')).words().list()
  words.filter(word => word.size >= 4 and not other.contains(word)).map(word => "{word}")
}

test "no choice was on the tablet before, unless its direction had no other word to ask" {
  set_time_limit(240s)
  tab = open_tab("/")
  tab.set_reduced_motion(true)
  var before = ""
  for played in 0..20 {
    if played % 2 == 1 {
      tab.type("Letters to practice", ["jq", "z", "kpb"][played % 3])
    }

    lines = plow_evenly(tab)
    text = lines.join("")
    Offered { right: asked, wrong } = note_choices(tab, text)
    expect not wrong.any(word => before.contains(word))
    sides = by_direction(lines)
    for side in 0..2 {
      words = could_be_asked(sides[side], sides[1 - side])
      if words.any(word => asked.has(word) and before.contains(word)) {
        expect words.all(word => asked.has(word) or before.contains(word))
      }
    }

    expect asked.size == 4
    before = text
    tab.click(css(".onward .primary"))
  }
}
