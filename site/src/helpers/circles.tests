// Circles that are partway through their drilling.
import json { Json }
import random
import ../rules/circle { Circle }
import ../rules/habits { Entry, Tally }
import ../rules/marking { Verdict }
import ../rules/plan { Plan }
import ../rules/rule { Reading, Rule }
import ../rules/sheet_form { SheetForm, read_rows }
import ../rules/trial { Trial }
import ./answers { pass_rest }
import ./samples { in_turn, typed_sheet }

// A new circle with these sheets, of which the first is chosen.
pub fn circle_with(forms: [SheetForm]) -> Circle {
  var circle = Circle()
  for form in forms { circle.binder.add(form.contents()) }
  circle.binder.choose(1)
  circle
}

// The same, with Bo beside Guest. Their ids are 2 and 1.
pub fn pair_with(forms: [SheetForm]) -> Circle {
  var pair = circle_with(forms)
  pair.add("Bo")
  pair
}

pub fn next_trial(circle: Circle) -> Trial {
  var rng = random.new(1)
  circle.next_trial(edit rng)
}

// The member whose turn it is passes this many charts.
pub fn pass_charts(edit circle: Circle, count: Int) {
  for _ in 0..count {
    circle.record(circle.learner().id, pass_rest(next_trial(circle)), 0)
  }
}

// A sheet that has had one row added after each of this many batches, which Guest has passed.
pub fn grown_by_ones(count: Int) -> Circle {
  var circle = circle_with([typed_sheet("50", "56", in_turn(5))])
  for _ in 0..count {
    pass_charts(edit circle, 1)
    circle.binder.extend(1, read_rows("51"))
  }

  circle
}

// These are named as a member's saved fields are.
pub data History is Json {
  finished: Size = 0,
  log: List<Entry> = [],
  upcoming: List<Plan?> = [none, none, none],
}

// Gives a history to the member at this position. Outside member.stet, only a save can do that.
pub fn with_history(circle: Circle, at: Size, history: History) -> Circle {
  var saved = json.parse(json.encode(circle)).tree()
  given = json.parse(json.encode(history))
  for field in given.root().entries() {
    expect saved.put_at(["members", "{at}", field.name], field.value.tree())
  }

  json.decode<Circle>(saved.json())
}

// A history of these charts, each of which showed twelve points.
pub fn history_of(calls: [(Verdict, Rule?)]) -> History {
  shown: List<Reading> = [3, -8, 12, -4, 6, -15, 2, 9, 14, 7, 11, 18]
  log = List.filled_by(calls.size, at => Entry {
    number: at + 1,
    verdict: calls[at].0,
    rule: calls[at].1,
    shown,
  })

  History { finished: log.size, log }
}

// A history of charts without a signal and charts with a run, with these tallies.
pub fn tallied(quiet: Tally, slow: Tally) -> History {
  var calls = List<(Verdict, Rule?)>()
  for at in 0..quiet.out_of {
    calls.push(if at < quiet.wrong { (:false_alarm, :run(8)) } else { (:cleared, none) })
  }

  for at in 0..slow.out_of {
    calls.push((if at < slow.wrong { :missed(0) } else { :stopped(0, :sound) }, :run(8)))
  }

  history_of(calls)
}
