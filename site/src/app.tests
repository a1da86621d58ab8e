import test_tabs { css, open_tab }
import ./helpers/circles { circle_with }
import ./helpers/drill_steps { heading, reasons, show_up_to, stop_for, verdict }
import ./helpers/samples { typed_sheet }
import ./helpers/saves { after_false_alarm, open_after, open_circle_as, saved_text }
import ./rules/sheet_form { SheetForm }

with test_tabs

test "README's example runs as it's shown" {
  tab = open_tab("/")
  for control in ["Sheets", "Add a sheet"] { tab.click(control) }
  tab.type("Name", "Bore")
  tab.type("Unit, if any", "mm")
  tab.type("Center line", "50")
  tab.type("Upper limit", "56")
  tab.type("Measurements", "49\n53\n52\n51\n49\n48\n47\n46.5\n51")
  for control in ["Save", "Drill"] { tab.click(control) }
  tab.type("Drill on", "Bore")
  for _ in 0..7 { tab.click("Next point") }
  stop_for(tab, [2, 3, 4, 5, 6, 7])
  expect verdict(tab) == "Caught, 1 point late"
  expect reasons(tab)
    == "Steady fall: points 2 to 7 fell at every step. The signal was complete at point 7. "
      + "You stopped at point 8, 1 point late."
}

test "a finished chart is remembered after a reload, and an unfinished one starts again" {
  tab = open_tab("/")
  stop_for(tab, [1])
  expect heading(tab) == "Chart 1: Gear hobbing"
  tab.click("Next chart")
  show_up_to(tab, 5)
  tab.reload()
  expect heading(tab) == "Chart 2: Bottling" and tab.count(css(".dot")) == 1
}

test "two tabs can't both answer the same chart" {
  (first, second) = (open_tab("/"), open_tab("/"))
  show_up_to(second, 4)
  second.click("Stop the line")
  stop_for(first, [1])
  expect heading(second) == "Chart 2: Bottling" and second.count(css(".dot")) == 1
  stop_for(second, [1])
  first.click("Next chart")
  expect heading(first) == "Chart 3: Wheel assembly"
}

test "the drill goes on when nothing can be saved" {
  tab = open_tab("/")
  tab.set_storage_full(true)
  stop_for(tab, [1])
  tab.click("Next chart")
  expect heading(tab) == "Chart 2: Bottling"
}

test "saved data that breaks a rule is set aside" {
  tab = open_tab("/")
  stop_for(tab, [1])
  text = saved_text(tab)
  tab.store(:local, "circle", text.replace("true", "false"))
  tab.reload()
  expect heading(tab) == "Chart 1: Gear hobbing"
}

test "a circle that can't be read is said to be so, and its text is kept" {
  tab = open_tab("/")
  stop_for(tab, [1])
  expect not tab.is_visible(css("main > .alert"))
  saved = saved_text(tab)

  // A later version of the page might save a kind of follow-up that this one doesn't know.
  unknown = saved.replace("near_miss", "rematch")
  tab.store(:local, "circle", unknown)
  tab.reload()
  expect tab.has_text(css("main > .alert"), "couldn't be read")
  stop_for(tab, [1])
  expect not tab.is_visible(css("main > .alert"))
  expect tab.stored(:local, "circle.unread") == unknown
}

test "the instructions make way for the second point, and don't come back" {
  tab = open_tab("/")
  expect tab.is_visible("Would you know when to stop the line?")
  tab.click("Next point")
  expect not tab.is_visible(css(".welcome"))
  stop_for(tab, [1])
  tab.click("Next chart")
  expect not tab.is_visible(css(".welcome"))
}

test "every screen fits a small phone" {
  set_time_limit(2m)
  tab = open_after([(:missed(3), :run(8)), (:false_alarm, :climb(6))])
  tab.resize(340, 700)
  stop_for(tab, [1])
  for screen in ["Drill", "Rules", "Sheets", "Report", "Circle"] {
    tab.click(screen)
    expect not tab.overflows_horizontally(css("html"))
  }
}

test "nothing breaks under random use" {
  set_time_limit(3m)
  open_after([(:missed(3), :run(8))]).run_random_steps(120)
}

test "the longest names, unit and figures fit a small phone" {
  set_time_limit(2m)
  (least, most) = ("-999999.9999", "999999.9998")
  form = typed_sheet(least, most, "{least} {most} ".repeat(250), name: "W".repeat(24))
  var kept = circle_with([SheetForm { ..form, unit: "W".repeat(200) }])
  kept.rename(1, "Guest", "M".repeat(24))
  tab = open_circle_as(kept)
  tab.resize(340, 700)
  stop_for(tab, [1])
  for screen in ["Drill", "Sheets", "Report"] {
    tab.click(screen)
    expect not tab.overflows_horizontally(css("html"))
    if screen == "Drill" { expect not tab.overflows_horizontally(css(".bench")) }
  }
}

test "nothing breaks under random use with sheets" {
  set_time_limit(3m)
  after_false_alarm().run_random_steps(120)
}
