import random
import test_tabs { BrowserTab, css }
import ../helpers/answers { passed, stopped }
import ../helpers/circle_steps { chase_noise, open_members, right_edge }
import ../helpers/circles { circle_with, tallied, with_history }
import ../helpers/samples { typed_sheet }
import ../helpers/saves { open_circle_as }
import ../rules/chart
import ../rules/circle { Circle }
import ../rules/habits { Tally }
import ../rules/member { Name }

with test_tabs

test "a pin gives its member's figures, and a shared one lists everyone's" {
  tab = open_members(["Ana", "Bo"])
  chase_noise(tab, "Ana")
  expect tab.name_of(css(".pin")) == "Ana: 3 of 3 false alarms, 0 of 0 slow changes overlooked"

  chase_noise(tab, "Bo")
  expect tab.texts(css(".pin")) == ["2"]
  tab.click("2 members: Ana, Bo")
  expect tab.texts(css(".gathered p"))
    == ["Ana", "Bo"].map(name => "{name} 3 of 3 false alarms, 0 of 0 slow changes overlooked")
}

// No name is part of another.
fn name_of(number: Int) -> Name {
  Name.of("Member {number.zero_pad(2)}") else panic("that's no name")
}

fn with_members(take circle: Circle, count: Int) -> Circle {
  circle.rename(1, "Guest", name_of(1))
  for number in 2..=count { circle.add(name_of(number)) }
  circle
}

// Members who each catch three runs on the dot, and then answer three quiet batches.
fn alike(count: Int, has_false_alarm: Bool) -> Circle {
  rows =
    List.filled_by(150, at => if at % 2 == 1 or (at < 75 and at % 25 < 8) { "51" } else { "49" })
  var circle = with_members(circle_with([typed_sheet("50", "56", rows.join(" "))]), count)
  for id in 1..=count {
    for number in 1..=6 {
      dealt = chart.Chart.of_batch(circle.rulebook.active(), circle.binder.sheets[0].batch(number))
      review = match number {
        1..=3 => stopped(dealt, 8, [0, 1, 2, 3, 4, 5, 6, 7])
        6 if has_false_alarm => stopped(dealt, 2, [1])
        else => passed(dealt)
      }

      circle.record(id, review, 0)
    }
  }

  circle
}

fn pin_of(number: Int) -> Text { css(".field .pin[aria-label*='{name_of(number)}']") }

// The member's pin has its center in this part of the map, and is all on the page.
fn expect_pinned(tab: BrowserTab, number: Int, part: Str) {
  pin = tab.bounding_box(pin_of(number))
  (area, page) = (tab.bounding_box(css(".region.{part}")), tab.bounding_box(css("html")))
  expect area.x <= pin.x + pin.width / 2.0 <= area.x + area.width
  expect area.y <= pin.y + pin.height / 2.0 <= area.y + area.height
  expect page.x <= pin.x and pin.x + pin.width <= page.x + page.width
}

test "steady members who have the same score are all in Steady" {
  set_time_limit(3m)
  (count, has_false_alarm) = each((6, false), (6, true), (40, false))
  tab = open_circle_as(alike(count, has_false_alarm))
  tab.click("Circle")
  expect tab.texts(css("tbody tr"))[0].ends_with("Steady hand {Int(has_false_alarm)} of 3 0 of 3")
  for width in [1280, 390] {
    tab.resize(width, 800)
    for number in 1..=count { expect_pinned(tab, number, "steady") }
    expect not tab.overflows_horizontally(css("html"))

    tab.click(pin_of(count))
    expect tab.texts(css(".gathered b")) == List.filled_by(count, at => Text(name_of(at + 1)))
    list = tab.bounding_box(css(".gathered"))
    expect 0.0 <= list.x and list.x + list.width <= F64(width)
    expect 0.0 <= list.y and list.y + list.height <= 800.0
    tab.press("escape")
  }
}

// Most are at an edge, on a line or just over one.
fn drawn_tally(edit rng: random.Rng) -> Tally {
  out_of = rng.between(3, 15)
  wrong = [0, out_of, out_of / 3, out_of / 3 + 1, rng.between(0, out_of)][rng.below(5)]
  Tally { wrong, out_of }
}

// Exactly one in three is on the steady side of a line.
table part_of(often_alarmed: Bool, often_overlooking: Bool) -> Str {
  false | false => "steady"
  true  | false => "chases"
  false | true  => "overlooks"
  true  | true  => "both"
}

test "in drawn circles, everyone's pin is in the part that their figures give, and none is covered" {
  set_time_limit(3m)
  (seed, width) = each((1, 1280), (2, 1151), (3, 390), (4, 320))
  var rng = random.new(seed), circle = with_members(Circle(), 24), parts = List<Text>()
  for at in 0..24 {
    (quiet, slow) = (drawn_tally(edit rng), drawn_tally(edit rng))
    circle = with_history(circle, at, tallied(quiet, slow))
    parts.push(part_of(3 * quiet.wrong > quiet.out_of, 3 * slow.wrong > slow.out_of))
  }

  tab = open_circle_as(circle)
  tab.resize(width, 800)
  tab.click("Circle")
  for at, part in parts { expect_pinned(tab, at + 1, part) }
  for at in 0..parts.size {
    // This step fails if anything else is over the pin's center.
    box = tab.bounding_box(pin_of(at + 1))
    tab.point_at(pin_of(at + 1), box.width / 2.0, box.height / 2.0)
  }
}

test "pins at any edge of the map, alone or together, are clear of both labels" {
  set_time_limit(2m)
  (quiet, slow, count) = each(
    ((0, 3), (2, 3), 1),
    ((0, 3), (2, 3), 4),
    ((2, 3), (0, 3), 1),
    ((0, 3), (0, 3), 4),
    ((3, 3), (3, 3), 4),
    // Two charts are too few for a percentage, so this pin is at the edge for another reason.
    ((0, 2), (4, 7), 1),
  )

  history =
    tallied(Tally { wrong: quiet.0, out_of: quiet.1 }, Tally { wrong: slow.0, out_of: slow.1 })
  var circle = with_members(Circle(), count)
  for at in 0..count { circle = with_history(circle, at, history) }

  // The longest name makes the table beside the map as wide as it gets.
  circle.add("W".repeat(24))
  tab = open_circle_as(circle)
  tab.resize(1280, 800)
  tab.click("Circle")
  pin = tab.bounding_box(css(".pin"))
  expect pin.x >= right_edge(tab, css(".up")) + 4.0
  expect pin.y + pin.height + 4.0 <= tab.bounding_box(css(".along")).y
  expect pin.x + pin.width <= right_edge(tab, css("div.panel"))
}
