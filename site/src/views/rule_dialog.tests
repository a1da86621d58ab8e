import test_tabs { BrowserTab, css, open_tab, role }
import ../helpers/drill_steps { latest_reading, stop_for, verdict }

with test_tabs

const edit_run = "Edit 8 in a row on one side of the center line"

fn open_dialog(button: Str) -> BrowserTab {
  tab = open_tab("/")
  tab.click("Rules")
  tab.click(button)
  tab
}

fn listed(tab: BrowserTab) -> List<Text> { tab.texts(css(".listing b")) }

test "an edited rule keeps its place, and the picture follows the slider" {
  tab = open_dialog(edit_run)
  expect tab.value("Points in a row") == "8"
  tab.type("Points in a row", "11")
  expect tab.count(css("dialog .sparkline circle")) == 11
  tab.click("Save")
  expect listed(tab)[1] == "11 in a row on one side of the center line" and listed(tab).size == 8
}

test "a cluster never needs more points than it has" {
  tab = open_dialog("Add a rule")
  tab.type("Pattern", "Cluster")
  tab.type("Points in a row", "7")
  tab.type("How many of them", "6")
  tab.type("Points in a row", "5")
  tab.type("Beyond", "2σ")
  tab.click("Save")
  expect listed(tab).last() == "5 of 5 in a row beyond 2σ, on the same side"
}

test "a rule that's already listed can't be saved, even by Enter" {
  tab = open_dialog("Add a rule")
  tab.type("Points in a row", "8")
  expect tab.is_visible("That rule is already on the list.") and tab.is_disabled("Save")
  tab.press_in("Points in a row", "enter")
  tab.type("Points in a row", "9")
  expect not tab.is_visible(role(:alert)) and tab.is_enabled("Save")
}

test "a form that's abandoned changes nothing, and starts afresh" {
  tab = open_dialog(edit_run)
  tab.type("Pattern", "Zigzag")
  tab.press("escape")
  tab.click(edit_run)
  expect tab.texts(css("dialog b")) == ["8 in a row on one side of the center line"]
}

test "a full list says why it takes no more" {
  tab = open_dialog("Add a rule")
  for length in 10..14 {
    tab.type("Points in a row", "{length}")
    tab.click("Save")
    tab.click("Add a rule")
  }

  expect tab.is_visible("The list holds 12 rules at most. Remove one to make room.")
  expect tab.is_disabled("Save")
}

test "an edit doesn't bring back a rule that another tab has removed" {
  (tab, other) = (open_dialog(edit_run), open_dialog(edit_run.replace("Edit", "Remove")))
  tab.type("Points in a row", "11")
  expect tab.texts(role(:alert))
    == ["This rule has been changed or removed since you opened this form."]
  expect tab.is_disabled("Save") and listed(other).size == 7
}

test "charts are marked by a rule that was added" {
  set_time_limit(2m)
  tab = open_dialog("Add a rule")
  tab.type("Pattern", "Spike")
  tab.type("Beyond", "2σ, the warning lines")
  tab.click("Save")
  tab.click("Drill")

  // Of the listed rules, only the new one can be met by one such point near the start.
  while not (20 < latest_reading(tab).abs() < 30) {
    if tab.count(css(".dot")) < 5 and latest_reading(tab).abs() < 30 {
      tab.click("Next point")
    } else {
      tab.reload()
    }
  }

  stop_for(tab, [tab.count(css(".dot"))])
  expect verdict(tab) == "Caught on the dot"
}
