// Playing by keyboard. Each letter is a button, so Space and Enter already tap the one in focus.
import widgets/list_keys
import widgets/shortcuts { Command }
import ./game
import ./rules/alphabet { is_letter }
import ./rules/questions { Place }
import ./rules/targets { Spot }

pub type Key = left | right | turn | pause

pub const commands: List<Command<Key>> = [
  Command { id: Key.left, label: "Letter to the left", keys: "left" },
  Command { id: Key.right, label: "Letter to the right", keys: "right" },
  Command { id: Key.turn, label: "Turn the ox", keys: "down" },
  Command { id: Key.pause, label: "Pause", keys: "p" },
]

const answers: List<Command<Place?>> = [
  Command { id: 0, label: "First word", keys: "1" },
  Command { id: 1, label: "Second word", keys: "2" },
  Command { id: 2, label: "Third word", keys: "3" },
  Command { id: 3, label: "Fourth word", keys: "4" },
  Command { id: none, label: "I don't know", keys: "0" },
]

var listener = shortcuts.Listener()
pub var focused: Spot? = none

pub fn note_focus(spot: Spot) { @focused = spot }

// A new tablet may have the same sign in the same place.
task forget_focus {
  run while game.current.phase == :ready

  @focused = none
}

pub fn press(event: KeyEvent) {
  match game.current.phase {
    :reading(_) => plow(event)
    :asking => answer(event)
    else => {}
  }
}

fn answer(event: KeyEvent) {
  place = @listener.press(event, answers) else return
  if not event.repeat { game.answer(place) }
}

fn plow(event: KeyEvent) {
  key = @listener.press(event, commands) else return
  match key {
    :left => step(:previous)
    :right => step(:next)
    :turn => if not event.repeat { game.turn() }
    :pause => game.pause()
  }
}

fn step(move: list_keys.Move) {
  game.note_move()
  row = game.current.tablet.row(game.current.line())
  from = row.find_where(spot => @focused == spot).map(column => Size(column))
  to = list_keys.item_after(move, from, row.size, :stop, i => is_letter(row[i].sign)) else return
  Window.focus("sign-{row[to].line}-{row[to].index}")
}
