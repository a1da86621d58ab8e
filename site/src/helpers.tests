// Steps and questions that the page tests share.
import test_tabs { BrowserTab, css }

pub fn gauge(tab: BrowserTab) -> Text { tab.texts(css(".gauge")).join("") }

// The latest point in tenths of a standard deviation, as the gauge gives it.
pub fn latest_reading(tab: BrowserTab) -> Int {
  figure = tab.texts(css(".gauge small:last-child")).join("")
  figure.replace("−", "-").replace(".", "").replace("σ", "").to_int() else panic("no reading")
}

pub fn percent(tab: BrowserTab, selector: Str, attribute: Str) -> F64 {
  text = tab.attribute(css(selector), attribute) else panic("no such attribute")
  text.replace("%", "").to_float() else panic("not a percentage")
}

pub fn point(number: Int) -> Text { css(".picker button:nth-child({number})") }

pub fn show_up_to(tab: BrowserTab, count: Int) {
  while tab.count(css(".dot")) < count { tab.click("Next point") }
}

pub fn heading(tab: BrowserTab) -> Text { tab.texts(css(".job h2")).join("") }

// Stops the line, and gives the points with these numbers as the reason.
pub fn stop_for(tab: BrowserTab, numbers: [Int]) {
  tab.click("Stop the line")
  for number in numbers { tab.click(point(number)) }
  tab.click("Check my call")
}
