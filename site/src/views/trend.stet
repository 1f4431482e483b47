// A line chart of each direction's speed, tablet by tablet. Its positions are percentages, so that
// it can fill any width without stretching its text.
import ../rules/history { Score, directions }
import ../rules/shapes { Direction }
import ../rules/tally { Speed }

const steps = 4

data Dot { key index: Int, speed: Speed }

fn dots(scores: [Score], direction: Direction) -> List<Dot> {
  var found = List<Dot>()
  for index, score in scores {
    if score.going(direction).speed() is some(speed) { found.push(Dot { index, speed }) }
  }

  found
}

fn across(index: Int, count: Int) -> Text { as_percent((F64(index) + 0.5) / F64(count)) }

fn down(speed: Int, top: Int) -> Text { as_percent(1.0 - F64(speed) / F64(top)) }

fn as_percent(fraction: F64) -> Text { "{(fraction * 100.0).to_fixed(1)}%" }

// The scale ends on a whole hundred, so that its steps are round numbers.
fn top_of_scale(speeds: [Speed]) -> Int {
  (speeds.map(speed => speed.letters_a_minute).max() else 0) / 100 * 100 + 100
}

// `first_number` is the number of the first of these tablets.
pub view Trend(scores: [Score], first_number: Int) {
  live speeds = scores.flat_map(score => [score.forward, score.back]).filter_map(it => it.speed())
  live top = top_of_scale(@speeds)
  live has_hollow_dot = @speeds.any(speed => speed.is_unconfirmed)

  <section class="trend">
    <header>
      <h3>"Tablet by tablet " <small>"letters a minute"</small></h3>
      <ul>
        for direction in directions(scores) { <li class={direction.name}>{direction.label}</li> }
        if @has_hollow_dot { <li class="hollow">"Unconfirmed: a word was missed"</li> }
      </ul>
    </header>
    <svg role="img" aria-label="Speed on each tablet. The table below has the same figures.">
      for step in 0..=steps {
        speed = @top * step / steps
        y = down(speed, @top)
        <line class="rule" x1="0" x2="100%" y1={y} y2={y}/>
        <text class="speed" x="-8" y={y} dy="4">"{speed}"</text>
      }
      for index in 0..scores.size {
        if scores.size > 10 and (scores.size - index) % 2 == 0 { continue }
        <text class="tablet" x={across(index, scores.size)} y="100%" dy="20">
          "{first_number + index}"
        </text>
      }
      for direction in directions(scores) {
        <Series scores={scores} direction={direction} top={@top}/>
      }
    </svg>
  </section>
}

view Series(scores: [Score], direction: Direction, top: Int) {
  live all = dots(scores, direction)
  live solid = @all.filter(dot => not dot.speed.is_unconfirmed)

  <g class="series {direction.name}">
    for i, dot in @solid {
      before = @solid[max(i - 1, 0)]
      (speed, speed_before) = (dot.speed.letters_a_minute, before.speed.letters_a_minute)
      (x, y) = (across(dot.index, scores.size), down(speed, top))
      <line x1={across(before.index, scores.size)} y1={down(speed_before, top)} x2={x} y2={y}/>
      <circle cx={x} cy={y} r="4.5" data-tip="{direction.label}: {speed}"/>
    }
    for dot in @all.filter(dot => dot.speed.is_unconfirmed) {
      speed = dot.speed.letters_a_minute
      <circle
        class="hollow"
        cx={across(dot.index, scores.size)}
        cy={down(speed, top)}
        r="4.5"
        data-tip="{direction.label}: {speed}, unconfirmed"
      />
    }
  </g>
}
