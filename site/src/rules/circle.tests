import json
import random
import ../helpers/answers { pass_rest }
import ../helpers/circles { next_trial, pair_with, pass_charts }
import ../helpers/samples { fifty_three, in_turn, typed_sheet }
import ./figure
import ./plan
import ./sheet_form { SheetForm, read_rows }

test "a circle that was saved before follow-ups kept their points is still read" {
  saved = concat([
    `{"rulebook":{"listings":[{"rule":{"run":8},"is_active":true}]},"members":[`,
    `{"id":1,"name":"Guest","finished":0,"log":[],"upcoming":[null,null,null]},`,
    `{"id":3,"name":"Bo","finished":0,"log":[],`,
    `"upcoming":[null,{"signal":[{"run":8},"subtle"]},null]}],"turn":1,"next_id":4}`,
  ])

  expect json.decode<Circle>(saved).learner().upcoming[1]
    == :returning(plan.Return { rule: :run(8), form: :subtle, origin: :unrecorded })
}

// Guest and Bo, with this sheet chosen.
fn drilling_on(center: Str, limit: Str, measurements: Str) -> Circle {
  pair_with([typed_sheet(center, limit, measurements)])
}

fn due(circle: Circle) -> (Int, Int)? {
  circle.due_place().map(place => (place.batch.number, Int(place.point)))
}

fn go_to(edit circle: Circle, point: Size) {
  place = circle.due_place() else panic("no batch is due")
  circle.reach(circle.learner().id, Place { ..place, point })
}

fn edit_sheet(edit circle: Circle, form: SheetForm) {
  shown = copy circle.binder.sheets[0].contents
  circle.binder.revise(1, shown, form.contents())
}

test "a run that's in two batches is no run, and after the last batch charts are made up" {
  var circle = drilling_on("50", "56", fifty_three)
  for (number, size) in [(1, 25), (2, 25), (3, 3)] {
    review = pass_rest(next_trial(circle))
    expect review.chart.batch?.number == number and review.shown.size == size
    expect review.verdict == :cleared
    circle.record(1, review, 0)
  }

  expect pass_rest(next_trial(circle)).chart.batch is none
}

test "an answer or a point from a tab that's behind changes no call and no place" {
  var circle = drilling_on("50", "56", fifty_three)
  (first, place) = (pass_rest(next_trial(circle)), circle.due_place() else panic("no batch is due"))
  go_to(edit circle, 7)
  go_to(edit circle, 3)
  expect due(circle) == (1, 7)
  for _ in 0..2 { circle.record(1, first, 0) }
  circle.reach(1, Place { ..place, point: 9 })
  expect due(circle) == (2, 1)

  edit_sheet(edit circle, typed_sheet("50", "53", fifty_three))
  circle.record(1, first, 0)
  expect due(circle) == (1, 1)
}

test "only a change of the active rules restarts a batch, even if it's changed back" {
  var circle = drilling_on("50", "56", fifty_three), book = Rulebook.of(:starter)
  pass_charts(edit circle, 1)
  go_to(edit circle, 7)
  book.put(:zigzag(10), :zigzag(14))
  circle.set_rulebook(book)
  expect due(circle) == (2, 7)

  circle.binder.choose(none)
  for preset in [rulebook.Preset.nelson, :starter] { circle.set_rulebook(Rulebook.of(preset)) }
  circle.binder.choose(1)
  expect due(circle) == (2, 1)
}

test "a batch that comes again is no call, even once the sheet is waiting for that batch again" {
  measurements = "25.01 25.03 24.99 24.995 25.0301"
  var circle = drilling_on("25", "25.03", measurements)
  pass_charts(edit circle, 1)
  for limit in ["26", "25.03"] {
    edit_sheet(edit circle, typed_sheet("25", limit, measurements))
  }

  again = pass_rest(next_trial(circle))
  expect due(circle) is none and again.chart.batch?.number == 1
  circle.record(1, again, 2)
  expect due(circle) == (1, 1) and circle.learner().log.size == 2
}

test "a removed member's calls and place aren't kept" {
  var circle = drilling_on("50", "56", fifty_three)
  untouched = copy circle.binder
  pass_charts(edit circle, 1)
  go_to(edit circle, 7)
  (review, place) =
    (pass_rest(next_trial(circle)), circle.due_place() else panic("no batch is due"))
  circle.remove(1)
  circle.record(1, review, 0)
  circle.reach(1, place)
  expect circle.binder == untouched
}

fn batch_sizes(circle: Circle) -> List<Int> {
  first = circle.binder.sheets[0]
  List.filled_by(first.batch_count(), at => first.batch(at + 1).figures.size)
}

test "added rows fill a short batch that nobody has answered, and a point in it stays" {
  var circle = drilling_on("50", "56", fifty_three)
  pass_charts(edit circle, 2)
  go_to(edit circle, 3)
  circle.binder.extend(1, read_rows(in_turn(30)))
  expect batch_sizes(circle) == [25, 25, 25, 8] and due(circle) == (3, 3)
}

// Guest has answered all 53 rows, and Bo is at point 2 of the last three, when 30 are added.
fn with_short_batch() -> Circle {
  var circle = drilling_on("50", "56", fifty_three)
  pass_charts(edit circle, 3)
  circle.give_turn(2)
  pass_charts(edit circle, 2)
  go_to(edit circle, 2)
  circle.binder.extend(1, read_rows(in_turn(30)))
  circle
}

test "a short batch that someone has answered stays short for everyone" {
  var circle = with_short_batch()
  expect batch_sizes(circle) == [25, 25, 3, 25, 5] and due(circle) == (3, 2)
  circle.give_turn(1)
  expect due(circle) == (4, 1)

  circle.remove(1)
  circle.set_rulebook(Rulebook.of(:nelson))
  circle.binder.extend(1, read_rows("50"))
  expect batch_sizes(json.decode<Circle>(json.encode(circle))) == [25, 25, 3, 25, 6]
}

test "a new name keeps a short batch, and a new limit cuts the sheet into 25s again" {
  var circle = with_short_batch()
  measurements = "{fifty_three} {in_turn(30)}"
  edit_sheet(edit circle, typed_sheet("50", "56", measurements, name: "Shaft"))
  expect batch_sizes(circle) == [25, 25, 3, 25, 5] and due(circle) == (3, 2)
  edit_sheet(edit circle, typed_sheet("50", "57", measurements))
  expect batch_sizes(circle) == [25, 25, 25, 8] and due(circle) == (1, 1)
}

test "a sheet that was saved before rows could be added keeps its batches, calls and places" {
  var circle = drilling_on("50", "56", fifty_three)
  pass_charts(edit circle, 2)
  go_to(edit circle, 3)
  saved = json.encode(circle).replace(`,"fixed_ends":[]`, "")
  expect saved != json.encode(circle) and json.decode<Circle>(saved) == circle
}

test "however adding and answering are mixed, each member is given each measurement once, in order" {
  var rng = random.new(1)
  for _ in 0..100 {
    var circle = drilling_on("50", "56", in_turn(5))
    var pasted: List<figure.Figure> = read_rows(in_turn(5))
    var given: List<List<figure.Figure>> = [[], []]
    for step in 0..60 {
      member = rng.below(2)
      circle.give_turn(member + 1)
      if step < 20 and rng.chance(0.4) {
        // The rows swing up and down, so no signal brings a follow-up, and no two are the same.
        rows = List.filled_by(rng.between(1, 40), at => {
          "{if (pasted.size + at) % 2 == 0 { 48 } else { 51 }}.{(pasted.size + at).zero_pad(4)}"
        })

        circle.binder.extend(1, read_rows(rows.join("\n")))
        pasted += read_rows(rows.join("\n"))
      } else if circle.due_place() is some(place) {
        given[member] += place.batch.figures
        pass_charts(edit circle, 1)
      }
    }

    expect given == [pasted, pasted]
  }
}
