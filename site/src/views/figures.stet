// The bar charts of speed, misses and words.
import ../rules/history { Score, counted_speed, directions, going }
import ../rules/shapes { Direction }
import ../rules/tally { Speed, percent }

// A tablet's own result shows an unconfirmed speed, and marks it.
pub view ResultBars(score: Score) {
  live speeds = directions([score]).map(direction => {
    SpeedBar { label: direction.label, direction, speed: score.going(direction).speed() }
  })

  <SpeedBars name="speeds" bars={@speeds}/>
  <MissesAndWords scores={[score]}/>
}

// Progress leaves an unconfirmed speed out.
pub view ProgressBars(scores: [Score]) {
  live speeds = directions(scores).map(direction => {
    SpeedBar { label: direction.label, direction, speed: counted_speed(scores, direction) }
  })

  <SpeedBars name="speeds" bars={@speeds}/>
  <MissesAndWords scores={scores}/>
}

pub data SpeedBar { key label: Text, direction: Direction, speed: Speed? }

pub view SpeedBars(name: Literal, bars: [SpeedBar]) {
  live fastest = bars.filter_map(bar => bar.speed?.letters_a_minute).max() else 0

  <Bars name={name} title="Speed" unit="letters a minute">
    for bar in bars {
      <Bar
        label={bar.label}
        direction={bar.direction}
        amount={bar.speed?.letters_a_minute}
        most={@fastest}
        class.unconfirmed={bar.speed?.is_unconfirmed == true}
      >
        <SpeedFigure speed={bar.speed}/>
      </Bar>
    }
  </Bars>
}

pub view SpeedFigure(speed: Speed?) {
  if speed is some(timed) {
    {timed.letters_a_minute.with_commas()}
    if timed.is_unconfirmed { " " <small class="mark">"unconfirmed"</small> }
  } else {
    "–"
  }
}

view MissesAndWords(scores: [Score]) {
  <Bars name="misses" title="Misses" unit="flipped letters passed by">
    for direction in directions(scores) {
      sum = going(scores, direction)
      <Bar label={direction.label} direction={direction} amount={sum.percent_missed()} most={100}>
        "{sum.missed.size} of {sum.targets()}"
      </Bar>
    }
  </Bars>
  <Bars name="words" title="Words" unit="right answers">
    for direction in directions(scores) {
      sum = going(scores, direction)
      <Bar
        label={direction.label}
        direction={direction}
        amount={sum.right_answers}
        most={sum.questions()}
      >
        {out_of(sum.right_answers, sum.questions())}
      </Bar>
    }
  </Bars>
}

pub fn out_of(right_answers: Int, questions: Int) -> Text {
  if questions == 0 { "–" } else { "{right_answers} of {questions}" }
}

view Bars(name: Literal, title: Str, unit: Str, children: view()) {
  <section class="bars {name}">
    <h3>"{title} " <small>{unit}</small></h3>
    <ul>children()</ul>
  </section>
}

// A bar is full when its `amount` reaches `most`. The children are the figure beside it.
view Bar(label: Str, direction: Direction, amount: Int?, most: Int, children: view(), ...li) {
  live width = percent(amount else 0, most) else 0

  <li class="bar {direction.name}" ...>
    <span class="label">{label}</span>
    <svg viewBox="0 0 100 10" preserveAspectRatio="none" aria-hidden="true">
      <rect width={@width} height="10"/>
    </svg>
    <span class="figure">children()</span>
  </li>
}
