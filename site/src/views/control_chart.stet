// The control chart. Everything is placed in percentages, so the drawing fills any box while its
// dots and words keep their size.
import ../rules/batch { Batch, sigma_of }
import ../rules/figure { Scale }
import ../rules/rule { Reading, Sigma, chart_edge, tenths }
import ../rules/sketch { chart_length }
import ../rules/station { Station }
import ../words/rule_words { line_name }
import ./exact_marks { ExactMarks, is_step_hidden }

// The left edge of the column that a point stands in.
pub fn column_edge(point: Int) -> F64 { F64(point) * 100.0 / F64(chart_length) }

pub fn across(point: Int) -> F64 { (column_edge(point) + column_edge(point + 1)) / 2.0 }

// A point that's off the paper is drawn at its edge. One that's merely close to a line is drawn a
// tenth of σ clear of it, as the closest made-up point is, so that its side can be seen.
pub fn down(reading: Int, sigma: Sigma) -> F64 {
  exact = F64(reading * tenths) / F64(sigma)
  line = (exact / F64(tenths)).round().clamp(-3.0, 3.0) * F64(tenths)
  height = if exact > line {
    max(exact, line + 1.0)
  } else if exact < line {
    min(exact, line - 1.0)
  } else {
    line
  }

  ((F64(chart_edge) - height) * 50.0 / F64(chart_edge)).clamp(0.0, 100.0)
}

// `behind` is drawn under the points and `above` over them. `children` lie on top of the drawing.
// A batch is labeled by its own figures, and a made-up chart by its station's.
pub view ControlChart(
  station: Station,
  batch: Batch?,
  shown: [Reading],
  length: Size,
  behind: view() = view() {},
  above: view() = view() {},
  children: view(),
) {
  live sigma = sigma_of(batch)
  live labels = List.filled_by(7, at => line_label(station, batch?.scale, at - 3))

  // A phone has room for just the center line's label and the limits'.
  <div
    class="chart"
    class.own={batch is not none}
    style.--all-labels={widest(@labels)}
    style.--main-labels={widest([@labels[0], @labels[3], @labels[6]])}
  >
    <div class="plot">
      <svg role="img" aria-label="Control chart with {shown.size.with_noun("point", "points")}">
        <Paper labels={@labels} length={length} shown_count={shown.size}/>
        behind()
        <g class="trace">
          for point in 1..shown.size if not is_step_hidden(shown[point - 1], shown[point], @sigma) {
            <line
              x1="{across(point - 1)}%"
              y1="{down(shown[point - 1], @sigma)}%"
              x2="{across(point)}%"
              y2="{down(shown[point], @sigma)}%"
              pathLength="1"
            />
          }
          if batch is some(own) { <ExactMarks batch={own}/> }
          for point, reading in shown key point {
            <circle class="dot" cx="{across(point)}%" cy="{down(reading, @sigma)}%" r="5"/>
          }
        </g>
        above()
      </svg>
      children()
    </div>
  </div>
}

fn line_label(station: Station, scale: Scale?, sigmas: Int) -> Text {
  scale?.line_text(sigmas) else station.figure(sigmas * tenths)
}

fn widest(labels: [Text]) -> Int { labels.map(label => label.char_count()).max() else 0 }

// `labels` go from the lower limit to the upper.
view Paper(labels: [Text], length: Size, shown_count: Size) {
  for sigmas in [3, 2, 1] {
    top = down(sigmas * tenths, tenths)
    <rect class="zone" x="0" y="{top}%" width="100%" height="{100.0 - 2.0 * top}%"/>
  }

  for point in 0..length {
    <line class="column" x1="{across(point)}%" y1="0" x2="{across(point)}%" y2="100%"/>
    <text
      class="count"
      class.reached={point < shown_count}
      class.minor={point % 5 != 4 and point != 0}
      x="{across(point)}%"
      y="100%"
      dy="17"
    >
      "{point + 1}"
    </text>
  }

  for sigmas in -3..=3 {
    y = down(sigmas * tenths, tenths)
    <g class="level" class.limit={sigmas.abs() == 3} class.center={sigmas == 0}>
      <line x1="0" y1="{y}%" x2="100%" y2="{y}%"/>
      <text class="figure" x="-8" y="{y}%">{labels[sigmas + 3]}</text>
      <text class="name" x="100%" dx="6" y="{y}%">{line_name(sigmas)}</text>
    </g>
  }
}
