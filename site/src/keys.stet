// Playing by keyboard. Each letter is a button, so Space and Enter already tap the one in focus.
import widgets/list_keys
import widgets/shortcuts { Command }
import ./game
import ./rules/alphabet { is_letter }
import ./rules/targets { Spot }

pub type Key = left | right | turn | pause

pub const commands: List<Command<Key>> = [
  Command { id: Key.left, label: "Letter to the left", keys: "left" },
  Command { id: Key.right, label: "Letter to the right", keys: "right" },
  Command { id: Key.turn, label: "Turn the ox", keys: "down" },
  Command { id: Key.pause, label: "Pause", keys: "p" },
]

var listener = shortcuts.Listener()
pub var focused: Spot? = none

pub fn note_focus(spot: Spot) { @focused = spot }

// A new tablet may have the same sign in the same place.
task forget_focus {
  run while game.current.phase == :ready

  @focused = none
}

pub fn press(event: KeyEvent) {
  if game.current.phase is not :reading(_) { return }
  key = @listener.press(event, commands) else return
  match key {
    :left => step(:previous)
    :right => step(:next)
    :turn => if not event.repeat { game.turn() }
    :pause => game.pause()
  }
}

fn step(move: list_keys.Move) {
  game.note_move()
  row = game.current.tablet.row(game.current.line())
  from = row.find_where(spot => @focused == spot).map(column => Size(column))
  to = list_keys.item_after(move, from, row.size, :stop, i => is_letter(row[i].sign)) else return
  Window.focus("sign-{row[to].line}-{row[to].index}")
}
