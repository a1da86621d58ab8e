// Takes more rows for a sheet. Whatever is refused stays as it was typed, for mending.
import ../rules/sheet { Sheet }
import ../rules/sheet_form { read_rows }
import ../state/saved
import ../words/sheet_words { flaw_text, not_added_text }
import ./form_dialog { FormDialog, RowsField }

pub view MeasurementsDialog(sheet: Sheet, on.close) {
  var rows = ""
  var problem: Text? = none

  fn add() {
    figures = read_rows(@rows) catch flaw {
      @problem = flaw_text(flaw)
      return
    }

    saved.extend_sheet(sheet.id, figures) catch reason {
      @problem = not_added_text(reason)
      return
    }

    on.close()
  }

  <FormDialog
    heading="More measurements for {sheet.contents.name}"
    problem={@problem}
    accept="Add"
    on.submit={add()}
    on.input={@problem = none}
    on.close={on.close()}
  >
    <RowsField
      rows={edit @rows}
      hint="Paste one to a row, in the order that they were taken. They go after the sheet's last, and every call stays."
    />
  </FormDialog>
}
