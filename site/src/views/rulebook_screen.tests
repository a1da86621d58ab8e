import test_tabs { BrowserTab, css, open_tab, role, wait }
import ../helpers/drill_steps { pass, show_up_to, verdict }
import ../helpers/saves { open_with }
import ../rules/rulebook { Preset }

with test_tabs

const spike = "1 point beyond 3σ"
const run = "8 in a row on one side of the center line"
const climb = "6 in a row, all rising or all falling"
const cluster = "2 of 3 in a row beyond 2σ, on the same side"

fn open_rules() -> BrowserTab {
  tab = open_tab("/")
  tab.click("Rules")
  tab
}

fn active_titles(tab: BrowserTab) -> List<Text> { tab.texts(css(".listing:not(.off) h3")) }

test "a rule that's switched off leaves the drill, and stays off after a reload" {
  tab = open_rules()
  tab.click(role(:switch, run))
  tab.reload()
  expect tab.texts(css(".rules b")) == ["Spike", "Steady climb", "Cluster"]
}

test "a near miss is dealt again when a rule is switched on, and kept if nothing changed" {
  tab = open_with(:near_miss(:run(8)))
  show_up_to(tab, 6)
  tab.click("Rules")
  tab.click("Starter")
  tab.click("Drill")
  expect tab.count(css(".dot")) == 6
  tab.click("Rules")
  tab.click(role(:switch, "4 of 5 in a row beyond 1σ, on the same side"))
  tab.click("Drill")
  expect tab.count(css(".dot")) == 1 and tab.count(css(".rules li")) == 5
  pass(tab)
  expect verdict(tab) == "Rightly passed"
}

test "editing a rule in another tab replaces a near miss that would now be a signal" {
  (tab, other) = (open_with(:near_miss(:spike(3))), open_rules())
  show_up_to(tab, 25)
  other.click("Edit {spike}")
  other.type("Beyond", "2σ, the warning lines")
  other.click("Save")
  expect tab.count(css(".dot")) == 1 and tab.is_visible("1 point beyond 2σ")
}

test "the last active rule can't be switched off or removed" {
  tab = open_rules()
  for rule in [run, climb, cluster] { tab.click(role(:switch, rule)) }
  expect tab.is_disabled(role(:switch, spike)) and tab.is_disabled("Remove {spike}")
  expect tab.has_text(css(".listing:first-child"), "At least one rule has to stay on.")
}

test "the odds follow the active rules" {
  tab = open_rules()
  with_four = tab.count(css(".hit"))
  expect tab.has_text(css(".odds"), "about {with_four}% of charts")
  for rule in [run, climb, cluster] { tab.click(role(:switch, rule)) }
  with_one = tab.count(css(".hit"))
  expect 4 <= with_one <= 8 and with_four > with_one + 5
  expect tab.texts(css(".listing:first-child small")) == ["By chance: about {with_one}% of charts"]
}

test "a preset and a removal can each be undone" {
  tab = open_rules()
  tab.click("Remove {climb}")
  tab.click("Western Electric")
  expect active_titles(tab) == ["Spike", "Long run", "Cluster", "Cluster"]
  expect tab.attribute("Western Electric", "aria-pressed") == "true"
  tab.click("Undo")
  expect active_titles(tab) == ["Spike", "Long run", "Cluster"]
  tab.click("Remove {spike}")
  tab.click("Undo")
  expect active_titles(tab) == ["Spike", "Long run", "Cluster"]
}

const own_run = "7 in a row on one side of the center line"

test "looking at a preset doesn't lose a rule that the circle made" {
  tab = open_rules()
  tab.click("Add a rule")
  tab.click("Save")
  tab.click("Nelson")
  tab.press("escape")
  tab.reload()
  expect tab.is_visible(css(".rules p", showing: own_run))
}

test "every preset names a rule of the circle's own before removing it, however it was made" {
  set_time_limit(2m)
  (preset, opener) = (each(Preset.all), each("Add a rule", "Edit {run}"))
  tab = open_rules()
  tab.click(opener)
  tab.type("Points in a row", "7")
  tab.click("Save")
  if each(true, false) { tab.click(role(:switch, own_run)) }
  before = tab.stored(:local, "circle")

  tab.click(preset.label)
  expect tab.stored(:local, "circle") == before
  expect tab.has_text(css("dialog"), "This removes “{own_run}”.")
  tab.click("Replace the list")
  expect tab.attribute(preset.label, "aria-pressed") == "true"
  tab.click("Undo")
  expect tab.stored(:local, "circle") == before
}

test "going from one preset to another asks nothing" {
  tab = open_rules()
  for preset in [each(Preset.all), each(Preset.all)] {
    tab.click(preset.label)
    expect tab.attribute(preset.label, "aria-pressed") == "true"
  }
}

test "Undo is withdrawn once the list changes again, even in another tab" {
  (tab, other) = (open_rules(), open_rules())
  tab.click("Remove {climb}")
  expect tab.is_visible("Undo")
  other.click(role(:switch, run))
  expect not tab.is_visible("Undo") and active_titles(tab) == ["Spike", "Cluster"]
}

test "the feed stops when the drill is left" {
  tab = open_tab("/")
  tab.click("Auto-feed")
  tab.click("Rules")
  wait(10s)
  tab.click("Drill")
  expect tab.count(css(".dot")) == 1
}
