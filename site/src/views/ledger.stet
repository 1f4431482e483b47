// A table of every finished tablet.
import fields
import extra/data_table
import widgets/dialog
import ../game
import ../my_letters
import ../progress
import ../rules/history { Score }
import ../rules/tally { total }
import ./figures { SpeedFigure, out_of }

// What a row is sorted by. The table is slower with nested fields, so these have a bare figure for
// each speed, and its cell is drawn from the score.
pub data Entry {
  number: Int,
  return_way: Text,
  forward_speed: Int?,
  return_speed: Int?,
  found: Int,
  missed: Int,
  false_taps: Int,
  right_answers: Int?,
  questions: Int,
}

pub Entry is fields.Fields

fn entry(number: Int, score: Score) -> Entry {
  all = total([score.forward, score.back])
  Entry {
    number,
    return_way: score.return_way.label,
    forward_speed: score.forward.speed()?.letters_a_minute,
    return_speed: score.back.speed()?.letters_a_minute,
    found: all.found.size,
    missed: all.missed.size,
    false_taps: all.false_taps,
    right_answers: if all.questions() > 0 { all.right_answers } else { none },
    questions: all.questions(),
  }
}

action ask_to_erase() {
  skip if running

  var detail = "You'll start again from the first tablet, with empty charts."
  if game.has_text_left { detail += " The rest of your text will be dropped." }
  if not my_letters.practiced.is_empty() { detail += " Your letters to practice will be cleared." }
  if await dialog.confirm("Erase your progress?", detail, accept: "Erase", is_destructive: true) {
    game.start_over()
  }
}

pub view Ledger() {
  live entries = List.filled_by(progress.scores.size, i => entry(i + 1, progress.scores[i]))
  live columns = [
    data_table.column("number", "Tablet"),
    data_table.column("return_way", "Return lines"),
    data_table.column("forward_speed", "Forward speed", numeric: true),
    data_table.column("return_speed", "Return speed", numeric: true),
    data_table.column("found", "Found", numeric: true),
    data_table.column("missed", "Missed", numeric: true),
    data_table.column("false_taps", "False taps", numeric: true),
    data_table.column("right_answers", "Words", numeric: true),
  ]
  live table = data_table.table(@entries, row => "{row.number}", @columns, default_sort: "-number")

  <header class="row">
    <h3>"Every tablet"</h3>
    <button class="ghost end" on.click={ask_to_erase()}>"Erase my progress"</button>
  </header>
  <data_table.Table table={@table} label="Every tablet" class="ledger">
    view cell(row, field) {
      score = progress.scores.get(row.number - 1) else return
      match field {
        "forward_speed" => <span><SpeedFigure speed={score.forward.speed()}/></span>
        "return_speed" => <span><SpeedFigure speed={score.back.speed()}/></span>
        "right_answers" => "{out_of(row.right_answers else 0, row.questions)}"
        else => "{@table.cell_text(row, field)}"
      }
    }
  </data_table.Table>
  if @table.page_count > 1 { <data_table.Footer table={@table}/> }
}
