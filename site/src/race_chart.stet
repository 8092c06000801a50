// A chart of the count so far. The count sheet has the same figures as text.
import unicode
import ./hues { hue_of }
import ./interests
import ./lettering { ems_of }
import ./race { Run, runs_of, spread }
import ./search
import ./session
import ./votes { Thousandths }

const width = 420.0
const height = 230.0
const left = 14.0
const top = 10.0
const floor = 206.0

// The names go to the right of the last round, if there's room for all of them.
const label_gap = 13.0
const label_indent = 9.0
const most_labels = 15
const most_letters = 20
const least_label_width = 76.0

// The type is 12 units high, and this allows for a font that's a fifth wider than most.
const units_an_em = 14.4

live labels = session.names.map(name => label_for(name))
live label_width = @labels.map(label => ems_of(label) * units_an_em).max() else 0.0
live right = width - label_indent - max(@label_width, least_label_width)

fn label_for(name: Str) -> Text {
  letters = unicode.graphemes(name).list()
  if letters.size <= most_letters { name } else { "{letters[..most_letters].join("")}…" }
}

pub view RaceChart() {
  live runs = runs_of(session.count)

  <svg
    class="race"
    viewBox="0 0 {width} {height}"
    role="img"
    aria-label="Each candidate's total, round by round"
  >
    for lookout in search.lookouts {
      x = x_of(lookout.round)
      <line
        class="round"
        class.close={lookout.is_close(interests.few)}
        x1={x}
        x2={x}
        y1={top}
        y2={floor}
      />
      <text class="round-number" x={x} y={height - 8.0}>"{lookout.round}"</text>
    }
    <line
      class="quota"
      x1={left}
      x2={@right}
      y1={y_of(session.count.quota)}
      y2={y_of(session.count.quota)}
    />
    for run in @runs { <RunLine run={run}/> }
    <Names runs={@runs.filter(run => not run.is_out)}/>
  </svg>
}

view RunLine(run: Run) {
  points = List.filled_by(
    run.totals.size,
    at => "{x_of(at + 1).to_fixed(1)},{y_of(run.totals[at]).to_fixed(1)}",
  )
  last = run.totals.last() else return

  <g
    id="run-{run.candidate}"
    class="run tinted"
    class.out={run.is_out}
    style.--hue={hue_of(run.candidate)}
  >
    <polyline points={points.join(" ")}/>
    <circle
      cx={x_of(run.totals.size)}
      cy={y_of(last)}
      r="3.5"
      data-tip={session.names[run.candidate]}
    />
  </g>
}

// The runs have the strongest first, which is the order from the top of the chart down.
view Names(runs: List<Run>) {
  if runs.size > most_labels { return }

  places = spread(runs.map(run => y_of(run.totals[run.totals.size - 1])), label_gap, floor)

  for at, run in runs {
    <text
      class="name tinted"
      style.--hue={hue_of(run.candidate)}
      x={x_of(run.totals.size) + label_indent}
      y={places[at] + 4.0}
    >
      {@labels[run.candidate]}
    </text>
  }
}

fn x_of(round: Size) -> F64 {
  left + (@right - left) * F64(round - 1) / F64(max(session.complete.rounds.size - 1, 1))
}

fn y_of(votes: Thousandths) -> F64 { floor - (floor - top) * F64(votes) / F64(session.tallest) }
