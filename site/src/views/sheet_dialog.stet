// Takes a new sheet, or changes to one. Whatever is refused stays as it was typed, for mending.
import widgets/dialog
import ../rules/sheet { Contents, Sheet, fewest_measurements, most_measurements }
import ../rules/sheet_form { SheetForm }
import ../state/saved
import ../words/sheet_words { flaw_text, refusal_text }
import ./form_dialog { FormDialog, RowsField }

pub view SheetDialog(original: Sheet?, on.close) {
  var form = if original is some(sheet) { SheetForm.of(sheet.contents) } else { SheetForm {} }
  var problem: Text? = none
  live is_one_too_many = original is none and saved.binder.is_full()
  live heading = if original is some(sheet) { "Edit {sheet.contents.name}" } else { "Add a sheet" }

  action save() {
    skip if running

    // Mending a row or answering the question would be in vain, if the form is out of date.
    if original is some(sheet) {
      saved.check_sheet_unchanged(sheet.id, sheet.contents) catch refusal {
        @problem = refusal_text(refusal)
        return
      }
    }

    contents = @form.contents() catch flaw {
      @problem = flaw_text(flaw)
      return
    }

    if original is some(sheet) and not await is_agreed(sheet.contents, contents) { return }
    store(original, contents) catch refusal {
      @problem = refusal_text(refusal)
      return
    }

    await on.close()
  }

  <FormDialog
    heading={@heading}
    problem={if @is_one_too_many { refusal_text(:full) } else { @problem }}
    is_blocked={@is_one_too_many}
    on.submit={save()}
    on.input={@problem = none}
    on.close={on.close()}
  >
    <div class="pairs">
      <label>"Name" <input autocomplete="off" value={edit @form.name}/></label>
      <label>"Unit, if any" <input autocomplete="off" value={edit @form.unit}/></label>
      <label>"Center line" <input autocomplete="off" value={edit @form.center}/></label>
      <label>"Upper limit" <input autocomplete="off" value={edit @form.limit}/></label>
    </div>
    <RowsField
      rows={edit @form.rows}
      hint="Paste {fewest_measurements} to {most_measurements}, one to a row, in the order that they were taken. The lower limit mirrors the upper."
    />
  </FormDialog>
}

fn is_agreed(before: Contents, contents: Contents) -> Bool {
  if before.measures_like(contents) { return true }
  await dialog.confirm(
    "Change the figures of {before.name}?",
    detail: "This clears its calls, and everyone starts it again from batch 1. Logbooks and follow-ups stay.",
    accept: "Change and clear",
    is_destructive: true,
  )
}

fn store(original: Sheet?, contents: Contents) {
  if original is some(sheet) {
    saved.revise_sheet(sheet.id, sheet.contents, contents)
  } else {
    saved.add_sheet(contents)
  }
}
