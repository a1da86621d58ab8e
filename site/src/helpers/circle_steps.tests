// Steps and questions on the Circle screen.
import test_tabs { BrowserTab, css, open_tab }
import ./drill_steps { stop_for }

pub fn add_member(tab: BrowserTab, name: Str) {
  tab.click("Add a member")
  tab.type("Name", name)
  tab.click("Save")
}

// Opens the screen, and adds these members beside Guest.
pub fn open_members(names: [Str]) -> BrowserTab {
  tab = open_tab("/")
  tab.click("Circle")
  for name in names { add_member(tab, name) }
  tab
}

// Has the member raise three false alarms.
pub fn chase_noise(tab: BrowserTab, name: Str) {
  tab.click("Drill as {name}")
  for _ in 0..3 {
    stop_for(tab, [1])
    tab.click("Next chart")
  }

  tab.click("Circle")
}

pub fn member_names(tab: BrowserTab) -> List<Text> { tab.texts(css(".who b")) }

pub fn right_edge(tab: BrowserTab, target: Str) -> F64 {
  tab.bounding_box(target).x + tab.bounding_box(target).width
}
