// Chooses between made-up charts and a sheet, and says how far the learner has got with it.
import ../state/saved
import ../words/sheet_words { progress_text }

// No sheet has this id.
const made_up = 0

pub view SheetChoice() {
  <div class="choice">
    <label>
      "Drill on"
      <select
        value={saved.binder.chosen_id else made_up}
        on.change={saved.choose_sheet(if value == made_up { none } else { value })}
      >
        <option value={made_up}>"Made-up charts"</option>
        for sheet in saved.binder.sheets key sheet.id {
          <option value={sheet.id}>{sheet.contents.name}</option>
        }
      </select>
    </label>
    <p class="progress" role="status">
      if saved.binder.chosen() is some(sheet) { {progress_text(sheet, saved.learner)} }
    </p>
  </div>
}
