// A sheet as it's typed and pasted.
import unicode
import ./figure { Figure, Scale }
import ./member { Name }
import ./sheet { Contents, Measurements }

pub data SheetForm {
  name: Text = "",
  unit: Text = "",
  center: Text = "",
  limit: Text = "",
  rows: Text = "",
}

// Rows are numbered from 1, and the blank ones count.
pub type Flaw =
  | bad_name
  | bad_center
  | bad_limit
  | limit_too_low
  | bad_row(number: Int, text: Text)
  | wrong_count(Size)

pub fn SheetForm.of(contents: Contents) -> SheetForm {
  SheetForm {
    name: contents.name,
    unit: contents.unit,
    center: contents.scale.center.text(),
    limit: contents.scale.limit.text(),
    rows: contents.figures.map(figure => figure.text()).join("\n"),
  }
}

// Fails with the form's first flaw.
pub fn SheetForm.contents(self) -> Contents {
  name = Name.of(unicode.trim(@name)) else fail Flaw.bad_name
  center = Figure.read(@center) else fail Flaw.bad_center
  limit = Figure.read(@limit) else fail Flaw.bad_limit
  if limit.units <= center.units { fail Flaw.limit_too_low }

  found = read_rows(@rows)
  count = found.size
  figures = Measurements.of(found) else fail Flaw.wrong_count(count)
  Contents { name, unit: unicode.trim(@unit), scale: Scale { center, limit }, figures }
}

// Fails with the first bad row.
pub fn read_rows(rows: Str) -> List<Figure> {
  // Every row that isn't blank gives its figure, in order, or else none does.
  claim succeeds == every figure in read_each(rows.lines()) { figure is not none }
  claim if succeeds {
    result.map(figure => some(figure)) == read_each(rows.lines())
  }

  var found = List<Figure>()
  for at, row in rows.lines() {
    invariant found.map(figure => some(figure)) == read_each(rows.lines()[..at])

    text = unicode.trim(row)
    if text.is_empty() { continue }
    found.push(Figure.read(text) else fail Flaw.bad_row(at + 1, text))
  }

  found
}

spec fn read_each(rows: [Str]) -> [Figure?] {
  rows.filter(row => not unicode.trim(row).is_empty()).map(row => Figure.read(unicode.trim(row)))
}
