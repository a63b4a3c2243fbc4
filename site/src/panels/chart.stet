// The comparison's chart, which has a line for each try.
import ../plot { Axis, Course, Unit }
import ../readings
import ../rules/tries { Entry, Which }

// Each line has its own dashes and its own mark, as well as its color.
table Pen   | color: Literal | dashes: Literal | mark: Literal {
  untouched | "#c9d8ee"      | "none"          | "M-3-3H3V3H-3Z"
  first     | "#ffd24a"      | "9 4"           | "M-3.5 0A3.5 3.5 0 0 0 3.5 0A3.5 3.5 0 0 0-3.5 0Z"
  second    | "#5fd6a8"      | "2 3"           | "M0-4.5L4 3H-4Z"
  third     | "#ff8a4a"      | "9 3 2 3"       | "M0-4.5L4.5 0L0 4.5L-4.5 0Z"
  fourth    | "#6fc0ff"      | "5 5"           | "M-3.5-3.5L3.5 3.5M-3.5 3.5L3.5-3.5"
  fifth     | "#ff8fc7"      | "16 4"          | "M0 4.5L4-3H-4Z"
  sixth     | "#b69cff"      | "7 3 2 3 2 3"   | "M0-4.5V4.5M-4.5 0H4.5"
}

// Six of her tries are shown at most, so each can keep one pen for as long as it's kept.
fn pen_for(which: Which) -> Pen {
  match which {
    :doing_nothing => :untouched
    :kept(number) | :current(number) => Pen.all[1 + (number - 1) % 6]
  }
}

pub view Chart(compared: List<Entry>, unit: Unit, day: Int) {
  live axis = Axis(compared, unit)

  <figure class="chart">
    <figcaption>{unit.axis}</figcaption>
    <div class="plot">
      <svg role="img" aria-label="{unit.axis}, by day, for each try. The table has the figures.">
        for tick in @axis.ticks() {
          y = "{@axis.down(F64(tick))}%"
          <line class="rule" x1="0" x2="100%" y1={y} y2={y}/>
          <text class="up" x="-8" y={y}>
            if unit is :dollars { "${tick.with_commas()}" } else { "{tick.with_commas()} L" }
          </text>
        }
        for tick in [1, 7, 14, 21] {
          <text class="along" x="{plot.across(tick)}%" y="100%" dy="18">"{tick}"</text>
        }
        <text class="along" x="50%" y="100%" dy="32">"Day"</text>
        <line class="picked" x1="{plot.across(day)}%" x2="{plot.across(day)}%" y1="0" y2="100%"/>
        for tried in compared {
          <Curve course={@axis.course(tried)} pen={pen_for(tried.which)}/>
        }
      </svg>
    </div>
    <ul class="legend">
      for tried in compared {
        pen = pen_for(tried.which)
        <li>
          <svg class="sample" stroke={pen.color} aria-hidden="true">
            <line x1="0" x2="100%" y1="50%" y2="50%" stroke-dasharray={pen.dashes}/>
            <svg x="50%" y="50%"><path d={pen.mark}/></svg>
          </svg>
          {readings.try_name(tried.which)}
        </li>
      }
    </ul>
  </figure>
}

// The line is stretched to fit the chart, and the marks are only moved, so that they keep their
// shapes.
view Curve(course: Course, pen: Pen) {
  live line = if course.exit is some(x) { course.points + [(x, 0.0)] } else { course.points }

  <g class="curve" stroke={pen.color}>
    <svg viewBox="0 0 100 100" preserveAspectRatio="none">
      <polyline
        points={@line.map(((x, y)) => "{x.to_fixed(2)},{y.to_fixed(2)}").join(" ")}
        stroke-dasharray={pen.dashes}
      />
    </svg>
    for index, point in course.points key index {
      <svg x="{point.0}%" y="{point.1}%"><path d={pen.mark}/></svg>
    }
    if course.exit is some(x) {
      <svg class="onward" x="{x}%" y="0">
        <title>"It goes on higher"</title>
        <path d="M0 0V-10M-4.5-5L0-10L4.5-5"/>
      </svg>
    }
  </g>
}
