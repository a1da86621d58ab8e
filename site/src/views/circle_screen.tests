import test_tabs { BrowserTab, css, open_tab, role }
import ../helpers/circles { tallied, with_history }
import ../helpers/drill_steps { heading, show_up_to, stop_for }
import ../helpers/saves { open_circle_as, open_saved }
import ../rules/circle { Circle }
import ../rules/habits { Tally }

with test_tabs

fn add(tab: BrowserTab, name: Str) {
  tab.click("Add a member")
  tab.type("Name", name)
  tab.click("Save")
}

fn open_circle(names: [Str]) -> BrowserTab {
  tab = open_tab("/")
  tab.click("Circle")
  for name in names { add(tab, name) }
  tab
}

fn chase_noise(tab: BrowserTab, name: Str) {
  tab.click("Drill as {name}")
  for _ in 0..3 {
    stop_for(tab, [1])
    tab.click("Next chart")
  }

  tab.click("Circle")
}

fn names(tab: BrowserTab) -> List<Text> { tab.texts(css(".who b")) }

test "each member has a record of their own" {
  tab = open_circle(["Ana", "Bo"])
  chase_noise(tab, "Ana")
  rows = tab.texts(css("tbody tr"))
  expect rows[1].ends_with("Ana 3 Chases noise 3 of 3 0 of 0")
  expect rows[2].ends_with("Bo 0 Too early to tell 0 of 0 0 of 0")
  expect tab.name_of(css(".pin")) == "Ana: 3 of 3 false alarms, 0 of 0 slow changes overlooked"

  chase_noise(tab, "Bo")
  expect tab.texts(css(".pin")) == ["2"]
  tab.click("2 members: Ana, Bo")
  expect tab.texts(css(".gathered p"))
    == ["Ana", "Bo"].map(name => "{name} 3 of 3 false alarms, 0 of 0 slow changes overlooked")
}

test "a chart that one member began isn't handed to the next" {
  tab = open_circle(["Ana"])
  tab.click("Drill")
  show_up_to(tab, 5)
  tab.click("Stop the line")
  tab.type("Whose turn", "Ana")
  expect tab.count(css(".dot")) == 1
  stop_for(tab, [1])
  tab.type("Whose turn", "Guest")
  expect heading(tab) == "Chart 1: Gear hobbing" and tab.is_visible("Next point")
}

test "a name can't be blank, too long or someone else's" {
  tab = open_circle(["Émile"])
  add(tab, "  ")
  expect tab.texts(role(:alert)) == ["Give a name of 1 to 24 characters."]
  tab.type("Name", "x".repeat(25))
  expect not tab.is_visible(role(:alert))
  tab.click("Save")
  expect tab.is_visible(role(:alert))
  tab.type("Name", " émile ")
  tab.click("Save")
  expect tab.texts(role(:alert)) == ["Someone in the circle already has that name."]
  tab.click("Cancel")
  expect names(tab) == ["Guest", "Émile"]
}

test "renaming keeps the record, and may change just the case" {
  tab = open_circle([])
  chase_noise(tab, "Guest")
  for (before, after) in [("Guest", "kim"), ("kim", "Kim")] {
    tab.click("Rename {before}")
    expect tab.value("Name") == before
    tab.type("Name", after)
    tab.press("enter")
  }

  expect tab.texts(css("tbody tr"))[0].contains("Kim 3 Chases noise")
}

test "a rename is refused once another tab has renamed that member, and the text stays" {
  (tab, other) = (open_circle(["Ana"]), open_tab("/"))
  tab.click("Rename Ana")
  for control in ["Circle", "Rename Ana"] { other.click(control) }
  other.type("Name", "Anna")
  other.click("Save")
  tab.click("Save")
  expect names(other) == ["Guest", "Anna"] and tab.value("Name") == "Ana"
  expect tab.texts(role(:alert))
    == ["This member has been renamed since you opened this form, so nothing was saved."]
}

test "a rename is refused once another tab has removed that member, and the text stays" {
  (tab, other) = (open_circle(["A"]), open_tab("/"))
  tab.click("Rename A")
  tab.type("Name", "B")
  for control in ["Circle", "Remove A", "Remove"] { other.click(control) }
  tab.click("Save")
  expect tab.texts(role(:alert)) == ["This member has been removed, so nothing was saved."]
  expect tab.value("Name") == "B" and names(tab) == ["Guest"]
}

test "removing a member asks first, leaves the turn where it was, and spares the last one" {
  tab = open_circle(["Ana", "Bo"])
  tab.type("Whose turn", "Ana")
  tab.click("Remove Guest")
  tab.press("escape")
  expect names(tab) == ["Guest", "Ana", "Bo"]
  tab.click("Remove Guest")
  tab.click("Remove")
  expect tab.value("Whose turn") == "2"
  tab.click("Remove Ana")
  tab.click("Remove")
  expect names(tab) == ["Bo"] and tab.value("Whose turn") == "3" and tab.is_disabled("Remove Bo")
}

// This is as the page saved it before returns could wait.
const earlier_save: List<Text> = [
  `{"rulebook":{"listings":[{"rule":{"spike":3},"is_active":true},`,
  `{"rule":{"run":7},"is_active":true},{"rule":{"climb":6},"is_active":true},`,
  `{"rule":{"cluster":{"needed":2,"among":3,"sigmas":2}},"is_active":true},`,
  `{"rule":{"cluster":{"needed":4,"among":5,"sigmas":1}},"is_active":false},`,
  `{"rule":{"zigzag":14},"is_active":false},{"rule":{"hugging":15},"is_active":false},`,
  `{"rule":{"straddle":8},"is_active":false}]},`,
  `"members":[`,
  `{"id":1,"name":"WWWWWWWWWWWWWWWWWWWWWWWW","finished":1,"log":[`,
  `{"number":1,"verdict":"false_alarm","rule":{"climb":6},"shown":[6,1]}],`,
  `"upcoming":[null,{"near_miss":{"climb":6}},null]},`,
  `{"id":2,"name":"Bo","finished":9,"log":[`,
  `{"number":1,"verdict":"cleared",`,
  `"shown":[-13,-4,14,6,-13,-4,14,6,-13,-4,14,6,-13,-4,14,6,-13,-4,14,6,-13,-4,14,6,-13]},`,
  `{"number":2,"verdict":"cleared",`,
  `"shown":[-13,-4,14,6,-13,-4,14,6,-13,-4,14,6,-13,-4,14,6,-13,-4,14,6,-13,-4,14,6,-13]},`,
  `{"number":3,"verdict":{"stopped":[0,"sound"]},"rule":{"run":7},"shown":[6,1,3,24,7,5,1]},`,
  `{"number":4,"verdict":{"stopped":[0,"sound"]},"rule":{"run":7},"shown":[6,1,3,24,7,5,1]},`,
  `{"number":5,"verdict":{"stopped":[0,"sound"]},"rule":{"run":7},"shown":[6,1,3,24,7,5,1]},`,
  `{"number":6,"verdict":{"stopped":[0,"lacking"]},"rule":{"run":7},"shown":[6,1,3,24,7,5,1]},`,
  `{"number":7,"verdict":{"stopped":[0,"lacking"]},"rule":{"run":7},"shown":[6,1,3,24,7,5,1]},`,
  `{"number":8,"verdict":{"stopped":[0,"lacking"]},"rule":{"run":7},"shown":[6,1,3,24,7,5,1]},`,
  `{"number":9,"verdict":{"stopped":[0,"lacking"]},"rule":{"run":7},"shown":[6,1,3,24,7,5,1]}],`,
  `"upcoming":[{"comeback":[{"run":7},"clear",[6,1,3,24,7,5,1]]},null,null]}],`,
  `"turn":0,"next_id":3}`,
]

fn open_earlier_save() -> BrowserTab {
  tab = open_saved(earlier_save.join(""))
  tab.click("Circle")
  tab
}

test "a circle that was saved before returns could wait opens as it was" {
  tab = open_earlier_save()
  expect names(tab) == ["W".repeat(24), "Bo"]
  expect tab.texts(css("tbody tr"))[1].ends_with("0 of 2 4 of 7")

  // Saving it again shows all that was read.
  tab.click("Drill as Bo")
  no_sheets = `,"binder":{"sheets":[],"next_id":1}`
  expect tab.stored(:local, "circle")?.replace(`,"waiting":[]`, "").replace(no_sheets, "")
    == earlier_save.join("").replace(`"turn":0`, `"turn":1`)
}

fn right_edge(tab: BrowserTab, target: Str) -> F64 {
  tab.bounding_box(target).x + tab.bounding_box(target).width
}

fn expect_buttons_in_view(tab: BrowserTab) {
  for name in names(tab) {
    expect right_edge(tab, "Remove {name}") <= right_edge(tab, css("section.panel")) - 20.0
  }
}

test "a long name leaves every row's buttons in view" {
  tab = open_earlier_save()
  tab.resize(1280, 800)
  expect_buttons_in_view(tab)
}

test "a pin at 0% is clear of the axis label" {
  tab = open_earlier_save()
  tab.resize(1280, 800)
  expect tab.bounding_box(css(".pin")).x >= right_edge(tab, css(".up")) + 4.0
}

test "an ordinary name stays on one line, though the habits beside it have to wrap" {
  tab = open_earlier_save()
  add(tab, "Maximiliana")
  tab.resize(each(1280, 1170), 800)
  expect tab.bounding_box(css(".who b", text: "Maximiliana")).height
    == tab.bounding_box(css(".who b", text: "Bo")).height
}

test "a long name fits at any width, here and on the report" {
  set_time_limit(2m)
  tab = open_earlier_save()
  add(tab, "Maximiliana Wolfeschlege")
  add(tab, "品".repeat(24))
  for width in [1600, 1280, 1151, 1150, 769, 768, 340] {
    tab.resize(width, 800)
    expect_buttons_in_view(tab)
    tab.click("Report")
    expect not tab.overflows_horizontally(css("html"))
    tab.click("Circle")
  }
}

test "pins at any edge of the map, alone or together, are clear of both labels" {
  set_time_limit(2m)
  (alarms, oversights, count) = each((0, 2, 1), (0, 2, 4), (2, 0, 1), (0, 0, 4), (3, 3, 4))
  history = tallied(Tally { wrong: alarms, out_of: 3 }, Tally { wrong: oversights, out_of: 3 })
  var circle = Circle()
  for number in 1..count { circle.add("Member {number}") }
  for at in 0..count { circle = with_history(circle, at, history) }
  tab = open_circle_as(circle)
  tab.resize(1280, 800)
  tab.click("Circle")
  pin = tab.bounding_box(css(".pin"))
  expect pin.x >= right_edge(tab, css(".up")) + 4.0
  expect pin.y + pin.height + 4.0 <= tab.bounding_box(css(".along")).y
  expect pin.x + pin.width <= right_edge(tab, css("div.panel"))
}
