// The bar charts that both a tablet's result and the progress screen use.
import ../rules/history { Score, going }
import ../rules/shapes { Direction }
import ../rules/tally { percent }

// A bar is full when its `amount` reaches `most`.
pub view Bar(label: Str, direction: Direction, amount: Int?, most: Int, figure: Str) {
  live width = percent(amount else 0, most) else 0

  <li class="bar {direction.name}">
    <span class="label">{label}</span>
    <svg viewBox="0 0 100 10" preserveAspectRatio="none" aria-hidden="true">
      <rect width={@width} height="10"/>
    </svg>
    <span class="figure">{figure}</span>
  </li>
}

pub view Bars(name: Literal, title: Str, unit: Str, children: view()) {
  <section class="bars {name}">
    <h3>"{title} " <small>{unit}</small></h3>
    <ul>children()</ul>
  </section>
}

pub fn or_dash(number: Int?) -> Text { number?.with_commas() else "–" }

// Speed and misses, for each direction that these tablets had.
pub view Comparison(scores: [Score]) {
  live directions = history.directions(scores)
  live fastest = @directions.filter_map(direction => going(scores, direction).speed()).max() else 0

  <Bars name="speeds" title="Speed" unit="letters a minute">
    for direction in @directions {
      speed = going(scores, direction).speed()
      <Bar
        label={direction.label}
        direction={direction}
        amount={speed}
        most={@fastest}
        figure={or_dash(speed)}
      />
    }
  </Bars>
  <Bars name="misses" title="Misses" unit="flipped letters passed by">
    for direction in @directions {
      sum = going(scores, direction)
      <Bar
        label={direction.label}
        direction={direction}
        amount={sum.percent_missed()}
        most={100}
        figure="{sum.missed.size} of {sum.targets()}"
      />
    }
  </Bars>
}
