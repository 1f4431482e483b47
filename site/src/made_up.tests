// Long runs of made-up tablets.
import test_tabs { BrowserTab, css, open_blank_tab }
import ./player { Seen, announced_way, answer_from, look, turn_after }
import ./rules/accept { to_text }

with test_tabs

fn letters(signs: [Seen]) -> Int { signs.count(seen => seen.sign is 'A'..='Z') }

fn spelled(signs: [Seen]) -> Text { to_text(signs.map(seen => seen.sign)) }

// Starts the waiting tablet and returns its lines. Each takes a second, with a tenth more for each
// letter and half a second for each target.
fn plow_evenly(tab: BrowserTab) -> List<List<Seen>> {
  way = announced_way(tab)
  tab.click("Start plowing")
  var lines = List<List<Seen>>()
  for line in 0..tab.count(css(".line")) {
    signs = look(tab, if line % 2 == 0 { :forward } else { way })
    turn_after(tab, 1s + 100ms * letters(signs) + 500ms * signs.count(seen => seen.is_flipped))
    lines.push(signs)
  }

  lines
}

// The forward lines and then the return lines.
fn by_direction(lines: [List<Seen>]) -> List<List<Seen>> {
  var sides: List<List<Seen>> = [[], []]
  for number, line in lines { sides[number % 2] += line }
  sides
}

fn percentage(tab: BrowserTab) -> Int {
  words = tab.texts(css(".verdict p"))[0].words().list()
  [number] = words.filter_map(word => word.strip_suffix("%")?.to_int()) else panic("no percentage")
  number
}

test "at one pace both ways, made-up tablets give about the same speed each way" {
  set_time_limit(240s)
  (width, height) = each((1280, 800), (390, 844))
  typed = each("", "JPQ")
  tab = open_blank_tab()
  tab.resize(width, height)
  tab.visit("/")
  tab.type("Letters to practice", typed.lower_ascii())
  for _ in 0..20 {
    lines = plow_evenly(tab)
    answer_from(tab, spelled(lines.flatten()))
    sides = by_direction(lines)
    expect lines.size == if width == 390 { 10 } else { 6 }
    expect (letters(sides[0]) - letters(sides[1])).abs() <= 3
    for letter in typed.chars {
      expect sides.all(side => side.any(seen => seen.sign == letter and seen.is_flipped))
    }

    if width == 1280 { expect 95 <= percentage(tab) <= 105 }
    tab.click(css(".onward .primary"))
  }
}
