import test_tabs { BrowserTab, css }
import ../helpers { open_sheet, percent, show_up_to, stop_for }

with test_tabs

// Opens a sheet where σ is 2, and shows all of it.
fn all_shown(measurements: Str) -> BrowserTab {
  tab = open_sheet("50", "56", measurements)
  show_up_to(tab, measurements.words().list().size)
  tab
}

// Where the marks of this class are, by the numbers of the points. A step's is at a half.
fn marked(tab: BrowserTab, class: Str) -> List<F64> {
  List.filled_by(tab.count(css(".plot .{class}")), at => {
    (percent(tab, ".plot svg:nth-child({at + 1} of .{class})", "x") + 2.0) / 4.0
  })
}

fn heights(tab: BrowserTab) -> List<F64> {
  List.filled_by(tab.count(css(".dot")), at => percent(tab, ".dot:nth-of-type({at + 1})", "cy"))
}

test "a point on a line is marked, and one that's merely close is drawn clear of it, on its side" {
  tab = all_shown("56 50 46 56.0001 49.9999 53.9999 44.0001 51")
  expect marked(tab, "on-line") == [1.0, 2.0, 3.0]
  expect heights(tab) == [12.5, 50.0, 75.0, 11.25, 51.25, 26.25, 86.25, 43.75]
}

test "a line that no figure can be on has no point marked as on it" {
  tab = open_sheet("0", "1", "0.6666 0.6667 −0.1 0.6667 1")
  show_up_to(tab, 5)
  expect marked(tab, "on-line") == [5.0] and heights(tab)[..2] == [26.25, 23.75]
}

test "a level step is marked, and one that's merely close has an arrow" {
  tab = all_shown("51 51.0 51.0001 51 53 53")
  expect marked(tab, "flat") == [1.5, 5.5]
  expect marked(tab, "rise") == [2.5] and marked(tab, "fall") == [3.5]
}

test "points beyond 4σ are drawn at the edge with their figures, and aren't shown as level" {
  tab = all_shown("49 52 57 60 75 500")
  expect heights(tab)[3..] == [0.0, 0.0, 0.0]
  expect tab.texts(css(".plot .off-paper")) == ["60", "75", "500"]
  expect marked(tab, "rise") == [4.5, 5.5] and marked(tab, "flat").is_empty()
  expect tab.count(css(".trace line")) == 3
}

test "the lower edge is the same, a point at 4σ isn't beyond it, and wild points can be level" {
  tab = all_shown("42 41.9999 -500 -500 58")
  expect heights(tab) == [100.0, 100.0, 100.0, 100.0, 0.0]
  expect tab.texts(css(".plot .off-paper")) == ["41.9999", "−500", "−500"]
  expect marked(tab, "fall") == [1.5, 2.5] and marked(tab, "flat") == [3.5]
}

test "points that were never shown are marked only once the answer is in" {
  tab = open_sheet("50", "56", "49 50 75 500 500")
  expect tab.count(css(".plot .exact svg")) == 0
  stop_for(tab, [1])
  expect tab.texts(css(".unseen .off-paper")) == ["75", "500", "500"]
  expect tab.count(css(".unseen line")) == 3
}

// The drill's words, and where everything on the chart is.
fn drawn(tab: BrowserTab) -> (Text, List<F64>, Text?) {
  (tab.screen(), heights(tab), tab.attribute(css(".chart"), "style"))
}

test "two sheets that start alike look the same until they differ" {
  tab = open_sheet("50", "56", "49 52 57 60 75 500")
  show_up_to(tab, 4)
  first = drawn(tab)

  other = open_sheet("50", "56", "49 52 57 60 {each("500 75", "50.0001 -999999.9999")}")
  show_up_to(other, 4)
  expect drawn(other) == first
}
