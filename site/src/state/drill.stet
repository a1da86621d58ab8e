// The chart that's on the screen. Only a place on a sheet is saved, so after a reload any other
// chart is dealt again.
import random
import ../rules/sheet { Place }
import ../rules/trial { Trial }
import ./saved

const feed_beat = 1200ms

// A trial, whom it was dealt to, and whether it brings back a signal that they missed.
// `sheet_id` is the sheet that was chosen, and `place` is the learner's on it, if this is that
// batch.
data Turn {
  learner_id: Int,
  number: Int,
  trial: Trial,
  is_return: Bool,
  sheet_id: Int?,
  place: Place?,
}

var turn = new_turn()
pub var is_feeding = false

// A return is dealt as it was missed, and its sheet may be renamed at any time until it's answered.
pub live current = @turn.trial.labeled_by(saved.binder)
pub live batch = @current.batch_so_far()
pub live number = @turn.number
pub live is_return = @turn.is_return

// A chart is only fair for the rules, the learner and the sheet that it was dealt for. One that
// hasn't been marked is also out of date once another tab has finished the chart with its number,
// or once the learner's place has moved. One that has been is, if its call has been cleared.
live is_out_of_date = @current.rules() != saved.rules
  or @turn.learner_id != saved.learner.id
  or @turn.sheet_id != saved.binder.chosen_id
  or if @current.phase is :marked(_, _) {
    @turn.place is some(place)
      and saved.binder.chosen() is some(sheet)
      and sheet.answered(@turn.learner_id) < place.batch.number
  } else {
    @number != saved.learner.next_number() or @turn.place != saved.due_place
  }

task keep_up_to_date {
  run while @is_out_of_date

  deal()
}

fn new_turn() -> Turn {
  var rng = random.new(Random.bytes(8).load_le64(0))
  learner = saved.learner
  Turn {
    learner_id: learner.id,
    number: learner.next_number(),
    trial: saved.next_trial(edit rng),
    is_return: learner.is_due_a_return(saved.rules),
    sheet_id: saved.binder.chosen_id,
    place: saved.due_place,
  }
}

pub fn next_chart() {
  deal()
  Window.focus("next-point")
}

fn deal() {
  pause_feed()
  @turn = new_turn()
}

pub fn show_next() {
  @turn.trial.show_next()
  if @turn.place is some(before) {
    place = Place { ..before, point: @current.shown_count }
    @turn.place = place
    saved.reach(@turn.learner_id, place)
  }

  if @current.is_all_shown() { pause_feed() }
}

pub fn toggle_feed() { @is_feeding = not @is_feeding }
pub fn pause_feed() { @is_feeding = false }

// The feed waits a whole beat after any point, including one that was asked for by hand.
task feed {
  run while @is_feeding
  restart on @current.shown_count

  await sleep(feed_beat)
  if Window.is_visible() { show_next() } else { pause_feed() }
}

pub fn stop() {
  pause_feed()
  @turn.trial.stop()
}

pub fn resume() {
  @turn.trial.resume()
  Window.focus("next-point")
}

pub fn set_picked(from: Int, to: Int, is_picked: Bool) {
  @turn.trial.set_picked(from, to, is_picked)
}

pub fn submit() {
  var answered = copy @current
  if answered.submit() and answered.review() is some(review) {
    @turn.trial = answered
    saved.record(@turn.learner_id, review)
  }
}
