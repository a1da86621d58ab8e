// Steps and questions that the page tests share.
import test_tabs { BrowserTab, css }

pub fn gauge(tab: BrowserTab) -> Text { tab.texts(css(".gauge")).join("") }

// The latest point in tenths of a standard deviation, as the gauge gives it.
pub fn latest_reading(tab: BrowserTab) -> Int {
  figure = tab.texts(css(".gauge small:last-child")).join("")
  figure.replace("−", "-").replace(".", "").replace("σ", "").to_int() else panic("no reading")
}

pub fn percent(tab: BrowserTab, selector: Str, attribute: Str) -> F64 {
  text = tab.attribute(css(selector), attribute) else panic("no such attribute")
  text.replace("%", "").to_float() else panic("not a percentage")
}

pub fn point(number: Int) -> Text { css(".picker button:nth-child({number})") }

pub fn show_up_to(tab: BrowserTab, count: Int) {
  while tab.count(css(".dot")) < count { tab.click("Next point") }
}

pub fn heading(tab: BrowserTab) -> Text { tab.texts(css(".job h2")).join("") }

// Stops the line, and gives the points with these numbers as the reason.
pub fn stop_for(tab: BrowserTab, numbers: [Int]) {
  tab.click("Stop the line")
  for number in numbers { tab.click(point(number)) }
  tab.click("Check my call")
}

// A careful learner, written apart from the page's rules. If one of the four starter rules is met
// at the latest point, this returns the numbers of the points that meet it.
pub fn spot_signal(points: [Int]) -> List<Int>? {
  numbers = List.filled_by(points.size, at => at + 1)
  (last_3, last_6, last_8) = (last(numbers, 3), last(numbers, 6), last(numbers, 8))
  for seen in [points.map(point => point), points.map(point => -point)] {
    if seen[seen.size - 1] > 30 { return [seen.size] }
    if last_8.count(number => seen[number - 1] > 0) == 8 { return last_8 }
    if last_6[1..].count(number => seen[number - 1] > seen[number - 2]) == 5 { return last_6 }
    high = last_3.filter(number => seen[number - 1] > 20)
    if high.size >= 2 { return high }
  }

  none
}

fn last(numbers: [Int], count: Int) -> List<Int> { numbers[max(0, numbers.size - count)..] }

// Reveals a new chart's points until the careful learner sees a signal, or the chart ends.
pub fn watch_for_signal(tab: BrowserTab) -> List<Int>? {
  var points: List<Int> = [latest_reading(tab)]
  while spot_signal(points) is none and points.size < 25 {
    tab.click("Next point")
    points.push(latest_reading(tab))
  }

  spot_signal(points)
}

pub fn pass(tab: BrowserTab) {
  while not tab.is_disabled("Next point") { tab.click("Next point") }
  tab.click("Pass the batch")
}

pub fn verdict(tab: BrowserTab) -> Text { tab.texts(css(".debrief h2")).join("") }
pub fn reasons(tab: BrowserTab) -> Text { tab.texts(css(".reasons")).join("") }
