import ../helpers/samples { seeded }

fn after_showing(count: Int) -> Trial {
  var trial = Trial(seeded([:run(8)], :near_miss(:run(8)), 1))
  for _ in 1..count { trial.show_next() }
  trial
}

test "a batch can be passed only when all of it has been seen, and only once" {
  var trial = after_showing(24)
  expect not trial.submit() and trial.review() is none
  trial.show_next()
  expect trial.submit() and trial.review()?.verdict == :cleared
  expect not trial.submit()
}

test "a stop needs a pick, and the line doesn't move meanwhile" {
  var trial = after_showing(5)
  trial.stop()
  trial.show_next()
  expect trial.shown().size == 5 and not trial.submit()
  trial.set_picked(4, 4, true)
  expect trial.submit() and trial.review()?.subject?.rule == :run(8)
}

test "a range can be picked backward, and stops at the last point shown" {
  var trial = after_showing(6)
  trial.stop()
  trial.set_picked(20, 2, true)
  trial.set_picked(3, 4, false)
  expect trial.picks() == [2, 5]
}

test "going back to the line forgets the picks" {
  var trial = after_showing(6)
  trial.stop()
  trial.set_picked(0, 3, true)
  trial.resume()
  trial.stop()
  expect trial.picks().is_empty()
}
