import test_tabs { BrowserTab, css }
import ../helpers/circle_steps { add_member, chase_noise, member_names, open_members, right_edge }
import ../helpers/drill_steps { heading, show_up_to, stop_for }
import ../helpers/saves { open_saved }

with test_tabs

test "each member has a record of their own" {
  tab = open_members(["Ana", "Bo"])
  chase_noise(tab, "Ana")
  rows = tab.texts(css("tbody tr"))
  expect rows[1].ends_with("Ana 3 Chases noise 3 of 3 0 of 0")
  expect rows[2].ends_with("Bo 0 Too early to tell 0 of 0 0 of 0")
}

test "a chart that one member began isn't handed to the next" {
  tab = open_members(["Ana"])
  tab.click("Drill")
  show_up_to(tab, 5)
  tab.click("Stop the line")
  tab.type("Whose turn", "Ana")
  expect tab.count(css(".dot")) == 1
  stop_for(tab, [1])
  tab.type("Whose turn", "Guest")
  expect heading(tab) == "Chart 1: Gear hobbing" and tab.is_visible("Next point")
}

test "removing a member asks first, leaves the turn where it was, and spares the last one" {
  tab = open_members(["Ana", "Bo"])
  tab.type("Whose turn", "Ana")
  tab.click("Remove Guest")
  tab.press("escape")
  expect member_names(tab) == ["Guest", "Ana", "Bo"]
  tab.click("Remove Guest")
  tab.click("Remove")
  expect tab.value("Whose turn") == "2"
  tab.click("Remove Ana")
  tab.click("Remove")
  expect member_names(tab) == ["Bo"]
    and tab.value("Whose turn") == "3"
    and tab.is_disabled("Remove Bo")
}

// This is as the page saved it before returns could wait.
const earlier_save: List<Text> = [
  `{"rulebook":{"listings":[{"rule":{"spike":3},"is_active":true},`,
  `{"rule":{"run":7},"is_active":true},{"rule":{"climb":6},"is_active":true},`,
  `{"rule":{"cluster":{"needed":2,"among":3,"sigmas":2}},"is_active":true},`,
  `{"rule":{"cluster":{"needed":4,"among":5,"sigmas":1}},"is_active":false},`,
  `{"rule":{"zigzag":14},"is_active":false},{"rule":{"hugging":15},"is_active":false},`,
  `{"rule":{"straddle":8},"is_active":false}]},`,
  `"members":[`,
  `{"id":1,"name":"WWWWWWWWWWWWWWWWWWWWWWWW","finished":1,"log":[`,
  `{"number":1,"verdict":"false_alarm","rule":{"climb":6},"shown":[6,1]}],`,
  `"upcoming":[null,{"near_miss":{"climb":6}},null]},`,
  `{"id":2,"name":"Bo","finished":9,"log":[`,
  `{"number":1,"verdict":"cleared",`,
  `"shown":[-13,-4,14,6,-13,-4,14,6,-13,-4,14,6,-13,-4,14,6,-13,-4,14,6,-13,-4,14,6,-13]},`,
  `{"number":2,"verdict":"cleared",`,
  `"shown":[-13,-4,14,6,-13,-4,14,6,-13,-4,14,6,-13,-4,14,6,-13,-4,14,6,-13,-4,14,6,-13]},`,
  `{"number":3,"verdict":{"stopped":[0,"sound"]},"rule":{"run":7},"shown":[6,1,3,24,7,5,1]},`,
  `{"number":4,"verdict":{"stopped":[0,"sound"]},"rule":{"run":7},"shown":[6,1,3,24,7,5,1]},`,
  `{"number":5,"verdict":{"stopped":[0,"sound"]},"rule":{"run":7},"shown":[6,1,3,24,7,5,1]},`,
  `{"number":6,"verdict":{"stopped":[0,"lacking"]},"rule":{"run":7},"shown":[6,1,3,24,7,5,1]},`,
  `{"number":7,"verdict":{"stopped":[0,"lacking"]},"rule":{"run":7},"shown":[6,1,3,24,7,5,1]},`,
  `{"number":8,"verdict":{"stopped":[0,"lacking"]},"rule":{"run":7},"shown":[6,1,3,24,7,5,1]},`,
  `{"number":9,"verdict":{"stopped":[0,"lacking"]},"rule":{"run":7},"shown":[6,1,3,24,7,5,1]}],`,
  `"upcoming":[{"comeback":[{"run":7},"clear",[6,1,3,24,7,5,1]]},null,null]}],`,
  `"turn":0,"next_id":3}`,
]

fn open_earlier_save() -> BrowserTab {
  tab = open_saved(earlier_save.join(""))
  tab.click("Circle")
  tab
}

test "a circle that was saved before returns could wait opens as it was" {
  tab = open_earlier_save()
  expect member_names(tab) == ["W".repeat(24), "Bo"]
  expect tab.texts(css("tbody tr"))[1].ends_with("0 of 2 4 of 7")

  // Saving it again shows all that was read.
  tab.click("Drill as Bo")
  no_sheets = `,"binder":{"sheets":[],"next_id":1}`
  expect tab.stored(:local, "circle")?.replace(`,"waiting":[]`, "").replace(no_sheets, "")
    == earlier_save.join("").replace(`"turn":0`, `"turn":1`)
}

fn expect_buttons_in_view(tab: BrowserTab) {
  for name in member_names(tab) {
    expect right_edge(tab, "Remove {name}") <= right_edge(tab, css("section.panel")) - 20.0
  }
}

test "a long name leaves every row's buttons in view" {
  tab = open_earlier_save()
  tab.resize(1280, 800)
  expect_buttons_in_view(tab)
}

test "an ordinary name stays on one line, though the habits beside it have to wrap" {
  tab = open_earlier_save()
  add_member(tab, "Maximiliana")
  tab.resize(each(1280, 1170), 800)
  expect tab.bounding_box(css(".who b", text: "Maximiliana")).height
    == tab.bounding_box(css(".who b", text: "Bo")).height
}

test "a long name fits at any width, here and on the report" {
  set_time_limit(2m)
  tab = open_earlier_save()
  add_member(tab, "Maximiliana Wolfeschlege")
  add_member(tab, "品".repeat(24))
  for width in [1600, 1280, 1151, 1150, 769, 768, 340] {
    tab.resize(width, 800)
    expect_buttons_in_view(tab)
    tab.click("Report")
    expect not tab.overflows_horizontally(css("html"))
    tab.click("Circle")
  }
}
