import json
import random
import ./sheet_form { form_of }

test "a circle that was saved before follow-ups kept their points is still read" {
  saved = concat([
    `{"rulebook":{"listings":[{"rule":{"run":8},"is_active":true}]},"members":[`,
    `{"id":1,"name":"Guest","finished":0,"log":[],"upcoming":[null,null,null]},`,
    `{"id":3,"name":"Bo","finished":0,"log":[],`,
    `"upcoming":[null,{"signal":[{"run":8},"subtle"]},null]}],"turn":1,"next_id":4}`,
  ])

  expect json.decode<Circle>(saved).learner().upcoming[1] == :signal(:run(8), :subtle)
}

// This has 49 in its odd rows and 51 in the even ones, except that rows 21 to 29 are all 51.
pub const fifty_three: Text =
  List.filled_by(53, at => if at % 2 == 1 or 20 <= at < 29 { "51" } else { "49" }).join(" ")

// Guest and Bo, whose ids are 1 and 2, with this sheet chosen.
fn drilling_on(center: Str, limit: Str, measurements: Str) -> Circle {
  var circle = Circle()
  circle.add("Bo")
  circle.binder.add(form_of(center, limit, measurements).contents())
  circle.binder.choose(1)
  circle
}

fn next_passed(circle: Circle) -> Review {
  var rng = random.new(1)
  var next = circle.next_trial(edit rng)
  while not next.is_all_shown() { next.show_next() }
  _ = next.submit()
  next.review() else panic("the trial wasn't marked")
}

fn due(circle: Circle) -> (Int, Int)? {
  circle.due_place().map(place => (place.batch.number, Int(place.point)))
}

fn go_to(edit circle: Circle, point: Size) {
  place = circle.due_place() else panic("no batch is due")
  circle.reach(circle.learner().id, Place { ..place, point })
}

test "a run that's in two batches is no run, and after the last batch charts are made up" {
  var circle = drilling_on("50", "56", fifty_three)
  for (number, size) in [(1, 25), (2, 25), (3, 3)] {
    review = next_passed(circle)
    expect review.chart.batch?.number == number and review.shown.size == size
    expect review.verdict == :cleared
    circle.record(1, review, 0)
  }

  expect next_passed(circle).chart.batch is none
}

test "an answer or a point from a tab that's behind changes no call and no place" {
  var circle = drilling_on("50", "56", fifty_three)
  (first, place) = (next_passed(circle), circle.due_place() else panic("no batch is due"))
  go_to(edit circle, 7)
  go_to(edit circle, 3)
  expect due(circle) == (1, 7)
  for _ in 0..2 { circle.record(1, first, 0) }
  circle.reach(1, Place { ..place, point: 9 })
  expect due(circle) == (2, 1)

  circle.binder.revise(1, form_of("50", "53", fifty_three).contents())
  circle.record(1, first, 0)
  expect due(circle) == (1, 1)
}

test "only a change of the active rules restarts a batch, even if it's changed back" {
  var circle = drilling_on("50", "56", fifty_three), book = Rulebook.of(:starter)
  circle.record(1, next_passed(circle), 0)
  go_to(edit circle, 7)
  book.put(:zigzag(10), :zigzag(14))
  circle.set_rulebook(book)
  expect due(circle) == (2, 7)

  circle.binder.choose(none)
  for preset in [rulebook.Preset.nelson, :starter] { circle.set_rulebook(Rulebook.of(preset)) }
  circle.binder.choose(1)
  expect due(circle) == (2, 1)
}

test "a batch that comes again is no call, even once the sheet is waiting for that batch again" {
  measurements = "25.01 25.03 24.99 24.995 25.0301"
  var circle = drilling_on("25", "25.03", measurements)
  circle.record(1, next_passed(circle), 0)
  for limit in ["26", "25.03"] {
    circle.binder.revise(1, form_of("25", limit, measurements).contents())
  }

  again = next_passed(circle)
  expect due(circle) is none and again.chart.batch?.number == 1
  circle.record(1, again, 2)
  expect due(circle) == (1, 1) and circle.learner().log.size == 2
}

test "a removed member's calls and place aren't kept" {
  var circle = drilling_on("50", "56", fifty_three)
  untouched = copy circle.binder
  circle.record(1, next_passed(circle), 0)
  go_to(edit circle, 7)
  (review, place) = (next_passed(circle), circle.due_place() else panic("no batch is due"))
  circle.remove(1)
  circle.record(1, review, 0)
  circle.reach(1, place)
  expect circle.binder == untouched
}
