// Steps and questions on the Drill screen.
import test_tabs { BrowserTab, css, role }

pub fn point(number: Int) -> Text { css(".picker button:nth-child({number})") }

pub fn show_up_to(tab: BrowserTab, count: Int) {
  while tab.count(css(".dot")) < count { tab.click("Next point") }
}

// Stops the line, and gives the points with these numbers as the reason.
pub fn stop_for(tab: BrowserTab, numbers: [Int]) {
  tab.click("Stop the line")
  for number in numbers { tab.click(point(number)) }
  tab.click("Check my call")
}

pub fn pass(tab: BrowserTab) {
  while not tab.is_disabled("Next point") { tab.click("Next point") }
  tab.click("Pass the batch")
}

pub fn heading(tab: BrowserTab) -> Text { tab.texts(css(".job h2")).join("") }
pub fn gauge(tab: BrowserTab) -> Text { tab.texts(css(".gauge")).join("") }
pub fn verdict(tab: BrowserTab) -> Text { tab.texts(css(".debrief h2")).join("") }
pub fn reasons(tab: BrowserTab) -> Text { tab.texts(css(".reasons")).join("") }

// What's being drilled on, and how far it has got, such as "Batch 1, mm: Point 7 of 25".
pub fn place(tab: BrowserTab) -> Text {
  "{tab.texts(css(".job p"))[0]}: {tab.texts(css(".gauge small"))[0]}"
}

// The latest point in tenths of a standard deviation, as the gauge gives it.
pub fn latest_reading(tab: BrowserTab) -> Int {
  figure = tab.texts(css(".gauge small:last-child")).join("")
  figure.replace("−", "-").replace(".", "").replace("σ", "").to_int() else panic("no reading")
}

pub fn percent(tab: BrowserTab, selector: Str, attribute: Str) -> F64 {
  text = tab.attribute(css(selector), attribute) else panic("no such attribute")
  text.replace("%", "").to_float() else panic("not a percentage")
}

// Switches the rule with this definition on or off, and comes back to the drill.
pub fn switch_rule(tab: BrowserTab, definition: Str) {
  for control in ["Rules", role(:switch, definition), "Drill"] { tab.click(control) }
}
