import ../helpers/samples { figure_of, scale_of }

test "a figure is read exactly, and is shown with the decimals that were typed" {
  (typed, units, shown) = each(
    ("25.0301", 250_301, "25.0301"),
    (" 25.10\t", 251_000, "25.10"),
    ("\u{a0}25", 250_000, "25"),
    (".5", 5000, "0.5"),
    ("5.", 50_000, "5"),
    ("+7", 70_000, "7"),
    ("-0.5", -5000, "−0.5"),
    ("−.0001", -1, "−0.0001"),
    ("-0.0", 0, "0.0"),
    ("000012", 120_000, "12"),
    ("-999999.9999", -9_999_999_999, "−999999.9999"),
  )

  expect figure_of(typed).units == units and figure_of(typed).text() == shown
}

test "anything else is no figure" {
  for typed in ["25,03", "25.00001", "1234567", "1e3", "25.03 mm", ".", "", "-", "+.", "1,000"] {
    expect Figure.read(typed) is none
  }

  for typed in ["--1", "+-1", "-+1", "- 1", "1-", "1.2.3", "1. 2", "1_0", "0000001", "1.00000"] {
    expect Figure.read(typed) is none
  }

  for typed in ["٣", "２", "NaN", "0x1", ".-5", ".+5"] { expect Figure.read(typed) is none }
}

type Plain = Decimal(4)

test "a figure's text reads back, and means the same to the library's decimals" (figure: Figure) {
  expect figure_of(figure.text()).units == figure.units
  expect Plain.read(figure.text().replace("−", "-"))?.units == figure.units
}

fn lines_of(center: Str, limit: Str) -> Text {
  List.filled_by(7, at => scale_of(center, limit).line_text(at - 3)).join(" ")
}

test "the lines are labeled exactly, or else are said not to be" {
  expect lines_of("25", "25.03") == "24.97 24.98 24.99 25.00 25.01 25.02 25.03"
  expect lines_of("0", "1") == "−1 ≈−0.66667 ≈−0.33333 0 ≈0.33333 ≈0.66667 1"
  expect lines_of("-999999.9999", "999999.9999").starts_with("−2999999.9997 ")
}
