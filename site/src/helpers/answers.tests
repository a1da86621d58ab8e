// Answers a chart without the page.
import ../rules/chart { Chart }
import ../rules/trial { Review, Trial }

pub fn passed(take dealt: Chart) -> Review { pass_rest(Trial(dealt)) }

// Shows the points that are left, and passes.
pub fn pass_rest(take trial: Trial) -> Review {
  while not trial.is_all_shown() { trial.show_next() }
  submitted(trial)
}

// Stops once `count` points have been shown, and picks those at these positions.
pub fn stopped(take dealt: Chart, count: Int, picks: [Size]) -> Review {
  var trial = Trial(dealt)
  for _ in 1..count { trial.show_next() }
  trial.stop()
  for point in picks { trial.set_picked(point, point, true) }
  submitted(trial)
}

fn submitted(take trial: Trial) -> Review {
  _ = trial.submit()
  trial.review() else panic("the trial wasn't marked")
}

// The positions from `start` up to `end`.
pub fn from_to(start: Int, end: Int) -> List<Size> {
  List.filled_by(end - start, at => Size(start + at))
}
