import ../helpers/samples { typed_sheet }

fn named(name: Str) -> Contents { typed_sheet("0", "1", "1 2 3 4 5", name: name).contents() }

test "a binder takes eight sheets, each with a name of its own" {
  var binder = Binder()
  binder.add(named("Émile's bore"))
  expect binder.add(named("émile's BORE")) fails :name_taken
  for number in 2..=8 { binder.add(named("Sheet {number}")) }
  expect binder.add(named("Ninth")) fails :full

  expect binder.revise(2, named("Sheet 2"), named("sheet 3")) fails :name_taken
  binder.revise(2, named("Sheet 2"), named("SHEET 2"))
  expect binder.sheets.size == 8 and binder.sheets[1].contents.name == "SHEET 2"
}

test "removing the chosen sheet goes back to made-up charts, and its id isn't used again" {
  var binder = Binder()
  for name in ["Bore", "Torque"] { binder.add(named(name)) }
  binder.choose(2)
  binder.remove(1)
  expect binder.chosen()?.contents.name == "Torque"
  binder.remove(2)
  expect binder.chosen_id is none
  binder.add(named("Torque"))
  binder.choose(2)
  expect binder.chosen_id is none
}

test "measurements are added up to 500, and a refusal adds none" {
  var binder = Binder()
  for name in ["Bore", "Torque"] { binder.add(named(name)) }
  (before, six) = (copy binder, Figure { units: 60_000, decimals: 1 })
  expect binder.extend(2, List.filled(496, six)) fails :too_many(496, 495)
  expect binder.extend(2, []) fails :no_measurement
  expect binder.extend(3, [six]) fails :sheet_gone
  expect binder == before

  binder.extend(2, List.filled(495, six))
  expect binder.sheets[0] == before.sheets[0] and binder.sheets[1].contents.figures.size == 500
  expect binder.extend(2, [six]) fails :too_many(1, 0)
}
