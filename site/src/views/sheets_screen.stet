// The circle's own measurements.
import icons { Icon }
import widgets/dialog
import ../rules/binder { most_sheets }
import ../rules/sheet { Sheet }
import ../state/saved
import ../words/sheet_words { summary }
import ./call_table { CallTable }
import ./measurements_dialog { MeasurementsDialog }
import ./sheet_dialog { SheetDialog }

type Editor = closed | adding | editing(Sheet) | extending(Sheet)

pub view SheetsScreen() {
  var editor = Editor.closed

  <div class="screen" tabindex="-1">
    <header>
      <hgroup>
        <h2>"Our own measurements"</h2>
        <p>"Keep up to {most_sheets} sheets, drill on them in batches, and compare calls."</p>
      </hgroup>
      <button class="primary" on.click={@editor = :adding}>
        <Icon name={icons.plus}/>"Add a sheet"
      </button>
    </header>
    if saved.binder.sheets.is_empty() {
      <div class="panel empty">
        <p>"There are no sheets yet. Add one, and paste in the figures from one of your gauges."</p>
      </div>
    }
    for sheet in saved.binder.sheets key sheet.id {
      <SheetCard
        sheet={sheet}
        on.extend={@editor = :extending(sheet)}
        on.revise={@editor = :editing(sheet)}
      />
    }
    match @editor {
      :closed => {}
      :adding => <SheetDialog original={none} on.close={@editor = :closed}/>
      :editing(sheet) => <SheetDialog original={sheet} on.close={@editor = :closed}/>
      :extending(sheet) => <MeasurementsDialog sheet={sheet} on.close={@editor = :closed}/>
    }
  </div>
}

view SheetCard(sheet: Sheet, on.extend, on.revise) {
  live name = sheet.contents.name

  <section class="panel sheet" aria-label={@name}>
    <header>
      <hgroup><h3>{@name}</h3><p>{summary(sheet.contents)}</p></hgroup>
      <button class="extend small" aria-label="Add measurements to {@name}" on.click={on.extend()}>
        <Icon name={icons.list_plus}/>"Add measurements"
      </button>
      <button
        class="ghost icon small"
        aria-label="Edit {@name}"
        data-tip="Edit"
        on.click={on.revise()}
      >
        <Icon name={icons.pencil}/>
      </button>
      <button
        class="ghost icon small"
        aria-label="Remove {@name}"
        data-tip="Remove"
        on.click={remove(sheet.id, @name)}
      >
        <Icon name={icons.trash_2}/>
      </button>
    </header>
    <CallTable sheet={sheet} members={saved.members} viewer={saved.learner}/>
  </section>
}

action remove(id: Int, name: Text) {
  skip if running

  if await dialog.confirm(
    "Remove {name}?",
    detail: "Its measurements and its calls will be lost. Logbooks and follow-ups stay.",
    accept: "Remove",
    is_destructive: true,
  ) {
    saved.remove_sheet(id)
  }
}
