import ./sheet_form

fn named(name: Str) -> Contents {
  sheet_form.form_of("0", "1", "1 2 3 4 5", name: name).contents()
}

test "a binder takes eight sheets, each with a name of its own" {
  var binder = Binder()
  binder.add(named("Émile's bore"))
  expect binder.add(named("émile's BORE")) fails :name_taken
  for number in 2..=8 { binder.add(named("Sheet {number}")) }
  expect binder.add(named("Ninth")) fails :full

  expect binder.revise(2, named("sheet 3")) fails :name_taken
  binder.revise(2, named("SHEET 2"))
  expect binder.sheets.size == 8 and binder.sheets[1].contents.name == "SHEET 2"
}

test "removing the chosen sheet goes back to made-up charts, and its id isn't used again" {
  var binder = Binder()
  for name in ["Bore", "Torque"] { binder.add(named(name)) }
  binder.choose(2)
  binder.remove(1)
  expect binder.chosen()?.contents.name == "Torque"
  binder.remove(2)
  expect binder.chosen_id is none
  binder.add(named("Torque"))
  binder.choose(2)
  expect binder.chosen_id is none
}
