// The parts that the page's forms share.
import widgets/dialog

// `problem` says why the form was refused, and `is_blocked` that it would be. Other attributes and
// handlers, such as on.submit, go to the form.
pub view FormDialog(
  heading: Str,
  problem: Text?,
  accept: Str = "Save",
  is_blocked: Bool = false,
  on.close,
  children: view(),
  ...form,
) {
  <dialog.Dialog aria-label={heading} on.close={on.close()}>
    <form ...>
      <h2>{heading}</h2>
      children()
      if problem is some(message) { <p class="alert warning" role="alert">{message}</p> }
      <footer>
        <button type="button" on.click={on.close()}>"Cancel"</button>
        <button class="primary" disabled={is_blocked}>{accept}</button>
      </footer>
    </form>
  </dialog.Dialog>
}

// The box that measurements are pasted into.
pub view RowsField(edit rows: Text, hint: Str) {
  <label>
    "Measurements"
    <textarea aria-label="Measurements" spellcheck="false" value={edit @rows}></textarea>
    <small>{hint}</small>
  </label>
}
