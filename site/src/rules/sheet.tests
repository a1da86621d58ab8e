import ../helpers/samples { typed_sheet }

test "a sheet is cut in order into batches of 25, and the last may be shorter" {
  (count, sizes): (Int, List<Int>) =
    each((5, [5]), (25, [25]), (26, [25, 1]), (53, [25, 25, 3]), (500, List.filled(20, 25)))
  contents = typed_sheet("0", "1", List.filled_by(count, at => "{at}").join(" ")).contents()
  sheet = Sheet(1, contents)
  batches = List.filled_by(sheet.batch_count(), at => sheet.batch(at + 1))
  expect batches.map(batch => Int(batch.figures.size)) == sizes
  expect batches.flat_map(batch => batch.figures) == contents.figures
}
