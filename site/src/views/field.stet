// The tablet lies under a field, and the ox uncovers it a line at a time.
import icons { Icon }
import ../game
import ../keys
import ../rules/alphabet { is_letter }
import ../rules/round { Mark, crossing_ms }
import ../rules/targets { Spot, runs_forward }
import ./glyph { Glyph }
import ./ox { Ox }

// The children are laid over the field.
pub view Field(children: view()) {
  var is_straightened = false
  live is_finished = game.current.phase == :finished
  live lines = game.current.tablet.lines
  live longest = @lines.map(line => line.size).max() else 0

  <div class="field" style.--longest={@longest} style.--crossing="{crossing_ms}ms">
    <div class="slab stone">
      <div class="frieze"></div>
      <div class="lines" class.straightened={@is_finished and @is_straightened}>
        for line in 0..@lines.size { <Line line={line}/> }
        <Team/>
      </div>
      <div class="soil headland" class.returning={not runs_forward(@lines.size)}>
        if @is_finished {
          <label class="straighten" on.mount={@is_straightened = false}>
            <input type="checkbox" role="switch" checked={edit @is_straightened}/>
            "Straighten the lines"
          </label>
        }
      </div>
    </div>
    children()
  </div>
}

view Line(line: Int) {
  live direction = game.current.tablet.direction(line)
  live is_open = game.current.is_open(line)
  live is_uncovered = game.current.is_uncovered(line)

  task keep_in_view {
    run while @is_open

    Window.scroll_into_view("line-{line}")
  }

  <div
    id="line-{line}"
    class="line"
    class.open={@is_open}
    class.returning={@direction != :forward}
    role="group"
    aria-label="Line {line + 1}, {@direction.label.lower_ascii()}"
  >
    // A buried line isn't in the page at all, so it can't be read while the clock is stopped.
    if @is_uncovered {
      <span class="start"><Icon name={icons.chevron_right}/></span>
      <div class="signs {@direction.name}">
        for column, spot in game.current.tablet.row(line) key column { <Sign spot={spot}/> }
      </div>
    }
    if @is_open or not @is_uncovered { <div class="soil"></div> }
  </div>
}

view Sign(spot: Spot) {
  live mark = game.current.mark(spot)

  <button
    id="sign-{spot.line}-{spot.index}"
    class="plain sign {@mark.name}"
    aria-label={label(spot.sign, @mark)}
    tabindex="-1"
    disabled={not game.current.is_open(spot.line) or not is_letter(spot.sign)}
    on.focus={keys.note_focus(spot)}
    on.click={game.tap(spot)}
  >
    <Glyph
      sign={spot.sign}
      direction={game.current.tablet.direction(spot.line)}
      is_flipped={game.current.tablet.is_target(spot)}
    />
  </button>
}

fn label(sign: Char, mark: Mark) -> Text {
  match mark {
    :plain => if sign == ' ' { "space" } else { "{sign}" }
    :found => "{sign}, found"
    :missed => "{sign}, missed"
    :mistaken => "{sign}, false tap"
  }
}

view Team() {
  live is_reading = game.current.phase is :reading(_)

  <button
    class="plain team"
    class.plowing={@is_reading}
    class.returning={not runs_forward(game.current.line())}
    style.--line={game.current.line()}
    aria-label="Turn the ox"
    disabled={not @is_reading}
    on.click={game.turn()}
  >
    <span class="ox"><Ox/></span>
    if @is_reading { <span class="prompt">"Turn the ox"</span> }
  </button>
}
