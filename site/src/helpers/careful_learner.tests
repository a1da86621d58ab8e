// A learner who knows Starter's four rules. It's written apart from the page's rules, and sees only
// what the page shows.
import test_tabs { BrowserTab }
import ./drill_steps { stop_for, pass, reasons, latest_reading }

// If a rule is met at the latest point, this returns the numbers of the points that meet it.
fn spot_signal(points: [Int]) -> List<Int>? {
  numbers = List.filled_by(points.size, at => at + 1)
  (last_3, last_6, last_8) = (last(numbers, 3), last(numbers, 6), last(numbers, 8))
  for seen in [points.map(point => point), points.map(point => -point)] {
    if seen[seen.size - 1] > 30 { return [seen.size] }
    if last_8.count(number => seen[number - 1] > 0) == 8 { return last_8 }
    if last_6[1..].count(number => seen[number - 1] > seen[number - 2]) == 5 { return last_6 }
    high = last_3.filter(number => seen[number - 1] > 20)
    if high.size >= 2 { return high }
  }

  none
}

fn last(numbers: [Int], count: Int) -> List<Int> { numbers[max(0, numbers.size - count)..] }

// Reveals a new chart's points until the careful learner sees a signal, or the chart ends.
pub fn watch_for_signal(tab: BrowserTab) -> List<Int>? {
  var points: List<Int> = [latest_reading(tab)]
  while spot_signal(points) is none and points.size < 25 {
    tab.click("Next point")
    points.push(latest_reading(tab))
  }

  spot_signal(points)
}

// Answers the made-up chart that's on the screen.
pub fn play_carefully(tab: BrowserTab) {
  if watch_for_signal(tab) is some(numbers) { stop_for(tab, numbers) } else { pass(tab) }
}

// Goes on to the next chart, answers it, and returns the reasons that are given.
pub fn play_next(tab: BrowserTab) -> Text {
  tab.click("Next chart")
  play_carefully(tab)
  reasons(tab)
}
