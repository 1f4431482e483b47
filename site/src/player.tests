// A player for page tests, who knows only what the page draws.
import json
import test_tabs { BrowserTab, css, open_blank_tab, open_tab, wait }
import ./rules/accept { to_text }
import ./rules/history { Score }
import ./rules/shapes { Direction, outline, shape }
import ./rules/tablet { ReturnWay }

pub data Seen { sign: Char, is_flipped: Bool, selector: Text }

// A page that's open hears this as another tab's save.
pub fn save_scores(tab: BrowserTab, played: [Score]) {
  tab.store(:local, "ox-plows.scores", `{"scores": ` + json.encode(played.list()) + "}")
}

pub fn open_after(played: [Score]) -> BrowserTab {
  tab = open_blank_tab()
  save_scores(tab, played)
  tab.visit("/")
  tab
}

// Opens the page for a player whose next tablet's return lines run this way.
pub fn open_at(way: ReturnWay) -> BrowserTab {
  open_after(List.filled(if way == :inverted { 3 } else { 0 }, Score.from_lines([], :mirrored)))
}

// Recognizes a line's signs by their strokes, and returns them in reading order. That goes by where
// they lie on the screen, since a style can change it from the document's order.
pub fn look(tab: BrowserTab, direction: Direction, signs: Str = ".open .sign") -> List<Seen> {
  boxes = tab.bounding_boxes(css(signs))
  from_left = List.filled_by(boxes.size, child => child).sorted_by(child => boxes[child].x)
  seen = from_left.map(child => {
    selector = "{signs}:nth-child({child + 1})"
    drawn = tab.attribute(css("{selector} path"), "d") else panic("a sign has no strokes")
    (sign, is_flipped) = recognize(drawn, direction)
    Seen { sign, is_flipped, selector }
  })

  if direction == :forward { seen } else { seen.reversed() }
}

// The same for any line that's uncovered, open or not.
pub fn look_at(tab: BrowserTab, line: Int, way: ReturnWay) -> List<Seen> {
  look(tab, direction_of(line, way), signs: "#line-{line} .sign")
}

pub fn direction_of(line: Int, way: ReturnWay) -> Direction {
  if line % 2 == 0 { :forward } else { way }
}

pub fn spelled(signs: [Seen]) -> Text { to_text(signs.map(seen => seen.sign)) }

fn recognize(drawn: Str, direction: Direction) -> (Char, Bool) {
  for is_flipped in [false, true] {
    for sign in " ABCDEFGHIJKLMNOPQRSTUVWXYZ0123456789.,!?'-".chars {
      if outline(shape(sign, direction, is_flipped)) == drawn { return (sign, is_flipped) }
    }
  }

  panic("no sign is drawn as {drawn}")
}

// The way that the starting card says the return lines will run.
pub fn announced_way(tab: BrowserTab) -> ReturnWay {
  if tab.has_text(css(".signpost"), "upside down") { :inverted } else { :mirrored }
}

pub fn turn_after(tab: BrowserTab, time: Duration) {
  wait(time)
  tab.click("Turn the ox")
}

pub fn let_the_ox_rest(tab: BrowserTab) {
  wait(61s)
  tab.click("Plow on")
}

// Turns the ox until no line is left.
pub fn plow(tab: BrowserTab) {
  while tab.count(css(".line.open")) > 0 { turn_after(tab, 1s) }
}

// Goes through a started tablet from its first line. `visit` is called while each line is open, and
// the ox is turned a second later.
pub fn walk_lines<T: Owned>(tab: BrowserTab, way: ReturnWay, visit: fn(Direction) -> T) -> List<T> {
  List.filled_by(tab.count(css(".line")), line => {
    noted = visit(direction_of(line, way))
    turn_after(tab, 1s)
    noted
  })
}

fn is_asking(tab: BrowserTab) -> Bool { tab.count(css(".question")) > 0 }

pub fn choices(tab: BrowserTab) -> List<Text> { tab.texts(css(".choices span")) }

// The one choice that's in the tablet's text.
pub fn right_choice(tab: BrowserTab, text: Str) -> Text {
  (offered, carved) = (choices(tab), text.upper_ascii())
  [word] = offered.filter(choice => carved.contains(choice)) else {
    panic("{offered.join(", ")} should have just one word of {carved}")
  }

  word
}

// The choices of all a tablet's questions, in alphabetical order.
pub data Offered { right: List<Text>, wrong: List<Text> }

// Answers all the questions that are left, as someone who has read this text, and returns what they
// offered.
pub fn note_choices(tab: BrowserTab, text: Str) -> Offered {
  var right = List<Text>(), wrong = List<Text>()
  while is_asking(tab) {
    word = right_choice(tab, text)
    right.push(word)
    wrong.extend(choices(tab).filter(choice => choice != word))
    tab.click(word)
  }

  Offered { right: right.sorted(), wrong: wrong.sorted() }
}

pub fn answer_from(tab: BrowserTab, text: Str) { _ = note_choices(tab, text) }

pub fn shrug(tab: BrowserTab) {
  while is_asking(tab) { tab.click("I don't know") }
}

// Starts the tablet that's waiting, and finishes it without tapping or knowing anything.
pub fn skim(tab: BrowserTab) {
  tab.click("Start plowing")
  plow(tab)
  shrug(tab)
}

// Its lines have 18, 16, 17 and 10 letters.
pub const four_lines =
  "The lazy queen buried six jars of figs. The proud judge seized a bronze plow."

// No two parts of this are alike, so a part that's lost or repeated shows.
pub fn furrows(count: Size) -> Text { List.filled_by(count, n => "FURROW {n + 1}").join(", ") }

pub fn paste_in(tab: BrowserTab, text: Str) {
  tab.click("Your own text")
  tab.paste("Text to carve", text)
  tab.click("Carve it")
}

pub fn start(text: Str) -> BrowserTab {
  tab = open_tab("/")
  paste_in(tab, text)
  tab.click("Start plowing")
  tab
}

// Starts "Hello world" as a mirrored tablet, and takes 5 seconds on its first line.
pub fn begin_hello(tab: BrowserTab) {
  if tab.is_visible("Or have it mirrored") { tab.click("Or have it mirrored") }
  paste_in(tab, "Hello world")
  tab.click("Start plowing")
  turn_after(tab, 5s)
}

// This taps nothing and answers rightly, so playing it once makes L hardly noticed.
pub fn play_hello(tab: BrowserTab, second_line: Duration = 10s) {
  begin_hello(tab)
  turn_after(tab, second_line)
  answer_from(tab, "Hello world")
}

pub fn give_up_text(tab: BrowserTab) {
  tab.click("Use made-up sentences")
  tab.click("Drop it")
}

// Finishes a started tablet without tapping, answers rightly, and returns each line's signs.
pub fn read_lines(tab: BrowserTab, way: ReturnWay) -> List<List<Seen>> {
  lines = walk_lines(tab, way, direction => look(tab, direction))
  answer_from(tab, spelled(lines.flatten()))
  lines
}

// Starts the tablet that's waiting, finishes it, and returns what its strokes spell in plowing
// order.
pub fn read_tablet(tab: BrowserTab, way: ReturnWay) -> Text {
  tab.click("Start plowing")
  spelled(read_lines(tab, way).flatten())
}

// The rows of the table in Progress, from the top, with a bar between each two cells.
pub fn table_rows(tab: BrowserTab) -> List<Text> {
  List.filled_by(tab.count(css("tbody tr")), row => {
    tab.texts(css("tbody tr:nth-child({row + 1}) > *")).join(" | ")
  })
}
