// The chart that's on the screen. Only a place on a sheet is saved, so after a reload any other
// chart is dealt again.
import random
import ../rules/sheet { Place }
import ../rules/trial { Trial }
import ./saved

const feed_beat = 1200ms

// Whom the trial was dealt to, and whether it brings back a signal that they missed. `sheet_id` is
// the sheet that was chosen, and `place` is the learner's on it, if the trial is that batch.
data Turn { learner_id: Int, number: Int, is_return: Bool, sheet_id: Int?, place: Place? }

pub var current = new_trial()
var turn = new_turn()
pub var is_feeding = false

// A return is dealt as it was missed, and its sheet may be renamed at any time until it's answered.
live label = saved.binder.label_for(@current)
pub live batch = @current.batch_so_far(@label)
pub live number = @turn.number
pub live is_return = @turn.is_return

live is_answered = @current.phase is :marked(_, _)

// A chart is only fair for the rules, the learner and the sheet that it was dealt for.
live has_setup_changed = @current.rules() != saved.rules
  or @turn.learner_id != saved.learner.id
  or @turn.sheet_id != saved.binder.chosen_id

// Another tab may have finished this chart, or the learner's place on the sheet may have moved.
live is_still_due = @number == saved.learner.next_number() and @turn.place == saved.due_place

// An edit of the sheet may have cleared the call that was made on this batch.
live is_call_cleared = @turn.place is some(place)
  and saved.binder.chosen() is some(sheet)
  and sheet.answered(@turn.learner_id) < place.batch.number

live is_out_of_date = @has_setup_changed
  or if @is_answered { @is_call_cleared } else { not @is_still_due }

task keep_up_to_date {
  run while @is_out_of_date

  deal()
}

fn new_trial() -> Trial {
  var rng = random.new(Random.bytes(8).load_le64(0))
  saved.next_trial(edit rng)
}

fn new_turn() -> Turn {
  learner = saved.learner
  Turn {
    learner_id: learner.id,
    number: learner.next_number(),
    is_return: learner.is_due_a_return(saved.rules),
    sheet_id: saved.binder.chosen_id,
    place: saved.due_place,
  }
}

pub fn next_chart() {
  deal()
  Window.focus("next-point")
}

fn deal() {
  pause_feed()
  @current = new_trial()
  @turn = new_turn()
}

pub fn show_next() {
  @current.show_next()
  if @turn.place is some(before) {
    place = Place { ..before, point: @current.shown_count }
    @turn.place = place
    saved.reach(@turn.learner_id, place)
  }

  if @current.is_all_shown() { pause_feed() }
}

pub fn toggle_feed() { @is_feeding = not @is_feeding }
pub fn pause_feed() { @is_feeding = false }

// The feed waits a whole beat after any point, including one that was asked for by hand.
task feed {
  run while @is_feeding
  restart on @current.shown_count

  await sleep(feed_beat)
  if Window.is_visible() { show_next() } else { pause_feed() }
}

pub fn stop() {
  pause_feed()
  @current.stop()
}

pub fn resume() {
  @current.resume()
  Window.focus("next-point")
}

pub fn set_picked(from: Int, to: Int, is_picked: Bool) { @current.set_picked(from, to, is_picked) }

pub fn submit() {
  if @current.submit(label: @label) and @current.review() is some(review) {
    saved.record(@turn.learner_id, review)
  }
}
