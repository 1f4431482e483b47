// The bar charts that both a tablet's result and the progress screen use.
import ../rules/history { Score, counted_speed, going }
import ../rules/shapes { Direction }
import ../rules/tally { percent }

// A bar is full when its `amount` reaches `most`.
pub view Bar(
  label: Str,
  direction: Direction,
  amount: Int?,
  most: Int,
  figure: Str,
  is_unconfirmed: Bool = false,
) {
  live width = percent(amount else 0, most) else 0

  <li class="bar {direction.name}" class.unconfirmed={is_unconfirmed}>
    <span class="label">{label}</span>
    <svg viewBox="0 0 100 10" preserveAspectRatio="none" aria-hidden="true">
      <rect width={@width} height="10"/>
    </svg>
    <span class="figure">
      {figure} if is_unconfirmed { <Unconfirmed/> }
    </span>
  </li>
}

// This follows a speed that doesn't count.
pub view Unconfirmed() {
  " " <small class="mark">"unconfirmed"</small>
}

pub view Bars(name: Literal, title: Str, unit: Str, children: view()) {
  <section class="bars {name}">
    <h3>"{title} " <small>{unit}</small></h3>
    <ul>children()</ul>
  </section>
}

pub fn or_dash(number: Int?) -> Text { number?.with_commas() else "–" }

pub fn out_of(right_answers: Int, questions: Int) -> Text {
  if questions == 0 { "–" } else { "{right_answers} of {questions}" }
}

// Speed, misses and words, for each direction that these tablets had. An unconfirmed speed is left
// out, except from its own tablet's result.
pub view Comparison(scores: [Score], is_result: Bool = false) {
  live directions = history.directions(scores)
  live speeds = @directions.map(direction => {
    if is_result { going(scores, direction).speed() } else { counted_speed(scores, direction) }
  })

  live fastest = @speeds.filter_map(speed => speed).max() else 0

  <Bars name="speeds" title="Speed" unit="letters a minute">
    for i, direction in @directions key direction {
      speed = @speeds[i]
      <Bar
        label={direction.label}
        direction={direction}
        amount={speed}
        most={@fastest}
        figure={or_dash(speed)}
        is_unconfirmed={is_result and going(scores, direction).is_unconfirmed()}
      />
    }
  </Bars>
  <Bars name="misses" title="Misses" unit="flipped letters passed by">
    for direction in @directions {
      sum = going(scores, direction)
      <Bar
        label={direction.label}
        direction={direction}
        amount={sum.percent_missed()}
        most={100}
        figure="{sum.missed.size} of {sum.targets()}"
      />
    }
  </Bars>
  <Bars name="words" title="Words" unit="right answers">
    for direction in @directions {
      sum = going(scores, direction)
      <Bar
        label={direction.label}
        direction={direction}
        amount={sum.right_answers}
        most={sum.questions()}
        figure={out_of(sum.right_answers, sum.questions())}
      />
    }
  </Bars>
}
