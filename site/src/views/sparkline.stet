// Small charts with no labels.
import ../rules/example { example_of }
import ../rules/rule { Reading, Rule, Sigma, chart_edge, tenths }

// `columns` is how many points would fill the width. The height fits the points that there are, as
// far as the edge of a full chart.
pub view Sparkline(
  points: [Reading],
  marked: [Size],
  columns: Int,
  lines: [Int] = [],
  sigma: Sigma = tenths,
) {
  live heights = points.map(point => {
    (F64(point * tenths) / F64(sigma)).clamp(F64(-chart_edge), F64(chart_edge))
  })

  live edge = 5.0 + (@heights.map(height => height.abs()).max() else 0.0)

  fn across(at: Int) -> F64 { (F64(at) + 0.5) * 100.0 / F64(columns) }
  fn down(height: F64) -> F64 { (@edge - height) * 50.0 / @edge }

  <svg class="sparkline" aria-hidden="true">
    <line class="center" x1="0" y1="50%" x2="100%" y2="50%"/>
    for sigmas in lines {
      <line
        class="level"
        x1="0"
        y1="{down(F64(sigmas * tenths))}%"
        x2="100%"
        y2="{down(F64(sigmas * tenths))}%"
      />
    }
    for at in 1..points.size {
      <line
        x1="{across(at - 1)}%"
        y1="{down(@heights[at - 1])}%"
        x2="{across(at)}%"
        y2="{down(@heights[at])}%"
      />
    }
    for at in marked {
      <circle cx="{across(at)}%" cy="{down(@heights[at])}%" r="2.75"/>
    }
  </svg>
}

pub view RulePicture(rule: Rule) {
  live example = example_of(rule)

  <Sparkline
    points={@example.points}
    marked={@example.fitting}
    columns={@example.points.size}
    lines={lines_of(rule)}
  />
}

// The lines that the rule goes by, other than the center.
fn lines_of(rule: Rule) -> List<Int> {
  match rule {
    :spike(sigmas) => [-sigmas, sigmas]
    :cluster(cluster) => [-cluster.sigmas, cluster.sigmas]
    :hugging(_) | :straddle(_) => [-1, 1]
    :run(_) | :climb(_) | :zigzag(_) => []
  }
}
