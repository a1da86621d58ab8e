import test_tabs { BrowserTab, css, wait }
import ../helpers/drill_steps { percent, point, show_up_to, stop_for }
import ../helpers/saves { open_sheet }

with test_tabs

const tag: Text = css(".figure-tag")

// Opens a sheet where σ is 2, and shows all of it.
fn all_shown(measurements: Str) -> BrowserTab {
  tab = open_sheet("50", "56", measurements)
  show_up_to(tab, measurements.words().list().size)
  tab
}

// Where the marks of this class are, by the numbers of the points. A step's is at a half.
fn marked(tab: BrowserTab, class: Str) -> List<F64> {
  List.filled_by(tab.count(css(".plot .{class}")), at => {
    (percent(tab, ".plot svg:nth-child({at + 1} of .{class})", "x") + 2.0) / 4.0
  })
}

fn heights(tab: BrowserTab) -> List<F64> {
  List.filled_by(tab.count(css(".dot")), at => percent(tab, ".dot:nth-of-type({at + 1})", "cy"))
}

test "a point on a line is marked, and one that's merely close is drawn clear of it, on its side" {
  tab = all_shown("56 50 46 56.0001 49.9999 53.9999 44.0001 51")
  expect marked(tab, "on-line") == [1.0, 2.0, 3.0]
  expect heights(tab) == [12.5, 50.0, 75.0, 11.25, 51.25, 26.25, 86.25, 43.75]
}

test "a line that no figure can be on has no point marked as on it" {
  tab = open_sheet("0", "1", "0.6666 0.6667 −0.1 0.6667 1")
  show_up_to(tab, 5)
  expect marked(tab, "on-line") == [5.0] and heights(tab)[..2] == [26.25, 23.75]
}

test "a level step is marked, and one that's merely close has an arrow" {
  tab = all_shown("51 51.0 51.0001 51 53 53")
  expect marked(tab, "flat") == [1.5, 5.5]
  expect marked(tab, "rise") == [2.5] and marked(tab, "fall") == [3.5]
}

test "points beyond 4σ are drawn at the edge with their figures, and aren't shown as level" {
  tab = all_shown("49 52 57 60 75 500")
  expect heights(tab)[3..] == [0.0, 0.0, 0.0]
  expect marked(tab, "off-paper") == [4.0, 5.0, 6.0] and tab.texts(tag) == ["60", "75", "500"]
  expect marked(tab, "rise") == [4.5, 5.5] and marked(tab, "flat").is_empty()
  expect tab.count(css(".trace line")) == 3
}

test "the lower edge is the same, a point at 4σ isn't beyond it, and wild points can be level" {
  tab = all_shown("42 41.9999 -500 -500 58")
  expect heights(tab) == [100.0, 100.0, 100.0, 100.0, 0.0]
  expect marked(tab, "off-paper") == [2.0, 3.0, 4.0]
    and tab.texts(tag) == ["41.9999", "−500", "−500"]
  expect marked(tab, "fall") == [1.5, 2.5] and marked(tab, "flat") == [3.5]
}

test "a figure beyond 4σ is on a tag at its point, on a wide screen or a phone" {
  tab = open_sheet("25", "25.04", "25 25.01 2.501 25 250.1 25.01")
  tab.resize(each(1280, 390), 800)
  show_up_to(tab, 6)
  wait(1s)
  expect tab.texts(tag) == ["2.501", "250.1"]
  (tags, dots) = (tab.bounding_boxes(tag), tab.bounding_boxes(css(".dot")))
  for (figure, dot) in [(tags[0], dots[2]), (tags[1], dots[4])] {
    expect (figure.x + figure.width / 2.0 - dot.x - dot.width / 2.0).abs() < 1.0
    expect figure.y - 20.0 < dot.y + dot.height and dot.y < figure.y + figure.height + 20.0
    expect not dots.any(other => other.overlaps(figure))
  }

  // The tags come after all that draws a line, and let a click through to their point.
  expect tab.count(css(".plot > svg ~ .reader ~ .figure-tag")) == 2
  tab.click("Stop the line")
  column = tab.bounding_box(point(5))
  tab.point_at(point(5), column.width / 2.0, tags[1].y + tags[1].height / 2.0 - column.y)
  tab.pointer_down()
  tab.pointer_up()
  expect tab.attribute(point(5), "aria-pressed") == "true"
}

test "the longest tags hide neither each other nor a point beside them" {
  tab = all_shown("-999999.9999 -999999.9998 45 999999.9999 999999.9998 55")
  tab.resize(each(1280, 340), 700)
  wait(1s)
  tags = tab.bounding_boxes(tag)
  for figure in tags {
    expect (tags + tab.bounding_boxes(css(".dot"))).count(other => other.overlaps(figure)) == 1
  }
}

test "points that were never shown are marked only once the answer is in" {
  tab = open_sheet("50", "56", "49 50 75 500 500")
  expect tab.count(css(".plot .exact svg")) == 0 and tab.count(tag) == 0
  stop_for(tab, [1])
  expect tab.count(css(".unseen .off-paper")) == 3
  expect tab.texts(css(".figure-tag.unseen")) == ["75", "500", "500"]
  expect tab.count(css(".unseen line")) == 3
}

// The drill's words, and where everything on the chart is.
fn drawn(tab: BrowserTab) -> (Text, List<F64>, Text?) {
  (tab.screen(), heights(tab), tab.attribute(css(".chart"), "style"))
}

test "two sheets that start alike look the same until they differ" {
  tab = open_sheet("50", "56", "49 52 57 60 75 500")
  show_up_to(tab, 4)
  first = drawn(tab)

  other = open_sheet("50", "56", "49 52 57 60 {each("500 75", "50.0001 -999999.9999")}")
  show_up_to(other, 4)
  expect drawn(other) == first
}
