// What a batch's chart can't show by position alone: a point that's exactly on a line, a step
// that's level or too small to see, and a point that's off the paper.
import ../rules/batch { Batch }
import ../rules/rule { Reading, Sigma, chart_edge, tenths }
import ../rules/ties { line_under }
import ./control_chart { across, down }

// Two points that are drawn nearer than this in height, in percent, could be taken for level.
const least_rise = 1.2

fn is_off_paper(reading: Reading, sigma: Sigma) -> Bool {
  reading.abs() * tenths > chart_edge * sigma
}

// Whether a line between these two would look level though they aren't, since both are at an edge.
pub fn is_step_hidden(from: Reading, to: Reading, sigma: Sigma) -> Bool {
  from != to
    and down(from, sigma) == down(to, sigma)
    and (is_off_paper(from, sigma) or is_off_paper(to, sigma))
}

type Step = flat | rise | fall

fn unclear_step(from: Reading, to: Reading, sigma: Sigma) -> Step? {
  if (down(from, sigma) - down(to, sigma)).abs() >= least_rise { return none }
  if to > from { :rise } else if to < from { :fall } else { :flat }
}

table outline(step: Step) -> Literal {
  :flat => "M-5 -2h10M-5 2h10"
  :rise => "M-4 4L4 -4M-1 -4H4V1"
  :fall => "M-4 -4L4 4M-1 4H4V-1"
}

const diamond = "M0 -10L10 0L0 10L-10 0Z"
const arrowhead = "M0 -7L8 6H-8Z"

// Blanks the trace between an arrowhead and its tag, which is just where a minus sign would be.
const tag_gap = "M-7 6H7V22H-7Z"

// Marks the batch's points from position `start` on.
pub view ExactMarks(batch: Batch, start: Size = 0) {
  (points, sigma) = (batch.readings(), batch.scale.sigma())

  <g class="exact">
    for point in start..points.size {
      (reading, y) = (points[point], down(points[point], sigma))
      if line_under(reading, sigma) is not none {
        <svg class="on-line" x="{across(point)}%" y="{y}%"><path d={diamond}/></svg>
      }
      if is_off_paper(reading, sigma) {
        <svg class="off-paper" class.low={reading < 0} x="{across(point)}%" y="{y}%">
          <path class="gap" d={tag_gap}/>
          <path d={arrowhead}/>
        </svg>
      }
      if point > 0 and unclear_step(points[point - 1], reading, sigma) is some(step) {
        <svg
          class="step {step.name}"
          class.high={reading > 3 * sigma}
          x="{(across(point - 1) + across(point)) / 2.0}%"
          y="{y}%"
        >
          <path d={outline(step)}/>
        </svg>
      }
    }
  </g>
}

// The figures of the points that are off the paper. They go over all else on the chart, each on a
// solid tag, since a line that's through or beside a figure reads as a dash or a minus sign.
pub view FigureTags(batch: Batch, shown_count: Size) {
  for point, reading in batch.readings() key point {
    if is_off_paper(reading, batch.scale.sigma()) {
      <span
        class="figure-tag"
        class.low={reading < 0}
        class.unseen={point >= shown_count}
        style.left="{across(point)}%"
        aria-hidden="true"
      >
        {batch.figures[point].text()}
      </span>
    }
  }
}

// It's the same for every batch, so it says nothing of the points to come.
pub view ExactLegend() {
  <ul class="exact key">
    <li><svg class="on-line" viewBox="-12 -12 24 24"><path d={diamond}/></svg>"On a line"</li>
    <li><svg class="flat" viewBox="-7 -7 14 14"><path d={outline(:flat)}/></svg>"Level"</li>
    <li>
      <svg class="rise" viewBox="-7 -7 14 14"><path d={outline(:rise)}/></svg>
      <svg class="fall" viewBox="-7 -7 14 14"><path d={outline(:fall)}/></svg>
      "Not level"
    </li>
    <li><svg class="off-paper" viewBox="-12 -12 24 24"><path d={arrowhead}/></svg>"Beyond 4σ"</li>
  </ul>
}
