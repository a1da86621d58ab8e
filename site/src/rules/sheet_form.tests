import ../helpers/samples { typed_sheet }

fn with_row_4(row: Str) -> SheetForm {
  SheetForm { ..typed_sheet("25", "25.03", ""), rows: "25.01\n\n 25.02 \n{row}\n25.04\n25\n24.99" }
}

test "the first bad row is named, counting the blank ones" {
  row = each("25,03", "25.00001", "1234567", "1e3", "25.03 mm", ".")
  expect with_row_4(row).contents() fails :bad_row(4, _)
  expect with_row_4("{row}\nx").contents() fails :bad_row(4, _)
}

test "blank rows and surrounding spaces are skipped" {
  (row, units) = each((".5", 5000), ("+7", 70_000), ("-0.5", -5000), ("−0.5\r\n \t\r", -5000))
  expect with_row_4(row).contents().figures.map(figure => figure.units)
    == [250_100, 250_200, units, 250_400, 250_000, 249_900]
}

test "a sheet has 5 to 500 measurements" {
  for count in [5, 500] {
    expect typed_sheet("0", "1", "1 ".repeat(count)).contents().figures.size == count
  }

  expect typed_sheet("0", "1", "").contents() fails :wrong_count(0)
  expect typed_sheet("0", "1", "1  ".repeat(4)).contents() fails :wrong_count(4)
  expect typed_sheet("0", "1", "1 ".repeat(501)).contents() fails :wrong_count(501)
}

const five = "1 2 3 4 5"

test "the limit has to be a figure above the center line" {
  expect typed_sheet("25", each("25", "25.0000", "24.9999"), five).contents() fails :limit_too_low
  expect typed_sheet("25", "25,1", five).contents() fails :bad_limit
  expect typed_sheet("", "25", five).contents() fails :bad_center
  expect typed_sheet("-3", "-2.9999", five).contents().scale.sigma() == 1
}

test "a name is as a member's, and a unit is optional" {
  expect typed_sheet("0", "1", five, name: each(" ", "x".repeat(25))).contents() fails :bad_name
  contents =
    SheetForm { ..typed_sheet("0", "1", five), name: " {"é".repeat(24)} ", unit: " " }.contents()
  expect contents.name == "é".repeat(24) and contents.unit == ""
}

test "opening a sheet and saving it changes nothing" {
  contents = typed_sheet("-.50", "+7", "25.10 -0 .0001 5. -999999.9999").contents()
  expect SheetForm.of(contents).contents() == contents
}
