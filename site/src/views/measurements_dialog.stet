// Takes more rows for a sheet. Whatever is refused stays as it was typed, for mending.
import widgets/dialog
import ../rules/sheet { Sheet }
import ../rules/sheet_form { read_rows }
import ../state/saved
import ../words/sheet_words { flaw_text, not_added_text }

pub view MeasurementsDialog(sheet: Sheet, on.close) {
  var rows = ""
  var problem: Text? = none
  live heading = "More measurements for {sheet.contents.name}"

  fn add() {
    figures = read_rows(@rows) catch flaw {
      @problem = flaw_text(flaw)
      return
    }

    saved.extend_sheet(sheet.id, figures) catch reason {
      @problem = not_added_text(reason)
      return
    }

    on.close()
  }

  <dialog.Dialog aria-label={@heading} on.close={on.close()}>
    <form on.submit={add()} on.input={@problem = none}>
      <h2>{@heading}</h2>
      <label>
        "Measurements"
        <textarea aria-label="Measurements" spellcheck="false" value={edit @rows}></textarea>
        <small>
          "Paste one to a row, in the order that they were taken. They go after the sheet's last, and every call stays."
        </small>
      </label>
      if @problem is some(message) { <p class="alert warning" role="alert">{message}</p> }
      <footer>
        <button type="button" on.click={on.close()}>"Cancel"</button>
        <button class="primary">"Add"</button>
      </footer>
    </form>
  </dialog.Dialog>
}
