// What's added to the chart once it has been marked.
import ../rules/account { Account }
import ../rules/trial { Review }
import ../words/rule_words
import ./control_chart { across, column_edge, down }
import ./exact_marks { ExactMarks, is_step_hidden }

// The pattern to draw attention to. On a chart that was rightly passed, it's the near miss.
fn featured(review: Review) -> Account? {
  match (review.verdict, review.chart.design) {
    (:cleared, :near_miss(decoy)) => Account.of_stretch(decoy, review.shown)
    (:false_alarm, _) => Account.of_false_alarm(try review.subject, review.shown, review.picks)
    else => Account.of_stretch(try review.subject, review.shown)
  }
}

// Shades the featured stretch, and counts off the points that came after a signal.
pub view Bands(review: Review) {
  stretch = featured(review)?.stretch else return
  lateness = review.verdict.late()
  start = if lateness is none { stretch.start() } else { stretch.fitting(review.shown)[0] }

  <g class={if lateness is none { "near" } else { "signal" }}>
    <rect
      class="band"
      x="{column_edge(start)}%"
      width="{column_edge(stretch.end - start)}%"
      height="100%"
    />
    // Any nearer the left edge, the name would be cut off.
    if stretch.end >= 5 {
      <text class="caption" x="{column_edge(stretch.end)}%" dx="-3" y="-9">
        if lateness is none { "Falls short" } else { {rule_words.signal_title(stretch)} }
      </text>
    }
    if lateness is some(late) {
      <line
        class="flag"
        x1="{column_edge(stretch.end)}%"
        x2="{column_edge(stretch.end)}%"
        y1="-22"
        y2="100%"
      />
      <rect
        class="late"
        x="{column_edge(stretch.end)}%"
        width="{column_edge(late)}%"
        height="100%"
      />
      for count in 1..=late {
        <text class="late-count" x="{across(stretch.end + count - 1)}%" y="-9">"+{count}"</text>
      }
    }
  </g>
}

// Marks the points that fit, those that didn't, those that were picked and those never shown.
pub view Marks(review: Review) {
  (points, sigma) = (review.chart.points, review.chart.sigma())
  is_signal = review.verdict.late() is not none

  <g class="unseen">
    for point in review.shown.size..points.size {
      if not is_step_hidden(points[point - 1], points[point], sigma) {
        <line
          x1="{across(point - 1)}%"
          y1="{down(points[point - 1], sigma)}%"
          x2="{across(point)}%"
          y2="{down(points[point], sigma)}%"
        />
      }
    }
    if review.chart.batch is some(own) { <ExactMarks batch={own} start={review.shown.size}/> }
    for point in review.shown.size..points.size {
      <circle cx="{across(point)}%" cy="{down(points[point], sigma)}%" r="3"/>
    }
  </g>
  if featured(review) is some(account) {
    <g class={if is_signal { "signal" } else { "near" }}>
      for point in account.fitting {
        <circle class="fit" cx="{across(point)}%" cy="{down(points[point], sigma)}%" r="6"/>
      }
      for point in account.breaking if not is_signal {
        <circle class="break" cx="{across(point)}%" cy="{down(points[point], sigma)}%" r="5.5"/>
      }
    </g>
  }

  for point in review.picks {
    <circle class="pick" cx="{across(point)}%" cy="{down(points[point], sigma)}%" r="10.5"/>
  }
}

pub view Legend(review: Review) {
  <ul class="legend">
    if review.verdict.late() is not none {
      <li class="signal"><i class="fit"></i>"First signal"</li>
    } else if featured(review) is not none {
      <li class="near"><i class="fit"></i>"Fits the rule"</li>
      <li class="near"><i class="break"></i>"Doesn't fit"</li>
    }
    if not review.picks.is_empty() { <li><i class="pick"></i>"Your selection"</li> }
    if review.shown.size < review.chart.points.size {
      <li><i class="ghost-dot"></i>"Never shown"</li>
    }
  </ul>
}
