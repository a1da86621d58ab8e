// The circle's sheets, and which of them it's drilling on.
import json { Json }
import ./batch { Label }
import ./figure { Figure }
import ./sheet { Contents, Place, Sheet }
import ./trial { Review, Trial }

pub const most_sheets = 8

pub type Refusal = full | name_taken | sheet_gone | sheet_changed

// Why measurements weren't added to a sheet.
pub type NotAdded = sheet_gone | no_measurement | too_many(count: Size, room: Size)

pub type Binder {
  pub readonly sheets: List<Sheet> = [],
  // It's none for made-up charts.
  pub readonly chosen_id: Int? = none,
  next_id: Int = 1,
}
  claim @sheets.size <= most_sheets

  // No id is ever used twice, so a call can't be put down to the wrong sheet.
  claim every sheet in @sheets { sheet.id < @next_id }
  // allow(slow-guard): The claim above keeps the list short.
  claim every later in 0..@sheets.size {
    every earlier in 0..later { @sheets[earlier].id < @sheets[later].id }
  }

pub Binder is Json

pub fn Binder.new() -> Binder { Binder {} }

fn Binder.position_of(self, id: Int) -> Size? { @sheets.find_where(sheet => sheet.id == id) }

pub fn Binder.sheet(self, id: Int) -> read Sheet? { @sheets.first_where(sheet => sheet.id == id) }
pub fn Binder.chosen(self) -> read Sheet? { @sheet(try @chosen_id) }
pub fn Binder.is_full(self) -> Bool { @sheets.size >= most_sheets }

// Until it's answered, a batch goes by its sheet's present name and unit, if the sheet still has
// it. Otherwise this is none, and it keeps its own.
pub fn Binder.label_for(self, trial: Trial) -> Label? {
  claim never panics
  claim if trial.phase is not :marked(_, _)
      and trial.dealt().batch is some(batch)
      and @sheet(batch.sheet_id) is some(sheet)
      and batch.is_among(sheet.contents.scale, sheet.contents.figures) {
    result == Label { sheet_name: sheet.contents.name, unit: sheet.contents.unit }
  } else {
    result is none
  }

  if trial.phase is :marked(_, _) { return none }
  contents = (try @sheet(try trial.sheet_id())).contents
  if not trial.is_among(contents.scale, contents.figures) { return none }
  Label { sheet_name: contents.name, unit: contents.unit }
}

pub fn Binder.add(edit self, contents: Contents) {
  spec is_taken = any sheet in old @sheets { sheet.is_called(contents.name) }
  claim fails == (old @sheets.size == 8 or is_taken)
  claim @sheets == if fails { old @sheets } else { old @sheets + [Sheet(old @next_id, contents)] }
  claim @chosen_id == old @chosen_id

  if @is_full() { fail Refusal.full }
  if @sheets.any(sheet => sheet.is_called(contents.name)) { fail Refusal.name_taken }
  @sheets.push(Sheet(@next_id, contents))
  @next_id += 1
}

pub fn Binder.extend(edit self, id: Int, figures: [Figure]) {
  claim succeeds == any sheet in old @sheets {
    sheet.id == id and 1 <= figures.size <= 500 - sheet.contents.figures.size
  }

  claim @chosen_id == old @chosen_id and @sheets.size == old @sheets.size
  claim every at, before in old @sheets {
    if succeeds and before.id == id {
      @sheets[at].is_extension_of(before, figures)
    } else {
      @sheets[at] == before
    }
  }

  at = @position_of(id) else fail NotAdded.sheet_gone
  room = @sheets[at].room()
  if figures.is_empty() { fail NotAdded.no_measurement }
  if figures.size > room { fail NotAdded.too_many(figures.size, room) }
  @sheets[at].extend(figures)
}

// `shown` is what an edit's form was opened on. Another tab may have changed the sheet since.
pub fn Binder.check_unchanged(self, id: Int, shown: Contents) {
  claim succeeds == any sheet in @sheets { sheet.id == id and sheet.contents == shown }

  sheet = @sheet(id) else fail Refusal.sheet_gone
  if sheet.contents != shown { fail Refusal.sheet_changed }
}

pub fn Binder.revise(edit self, id: Int, shown: Contents, contents: Contents) {
  // An edit replaces only what its form showed. If that's still there, just a taken name stops it.
  spec is_as_shown = any sheet in old @sheets { sheet.id == id and sheet.contents == shown }
  spec is_taken = any sheet in old @sheets { sheet.id != id and sheet.is_called(contents.name) }
  claim succeeds == (is_as_shown and not is_taken)

  claim @chosen_id == old @chosen_id and @sheets.size == old @sheets.size
  claim every at, before in old @sheets {
    if succeeds and before.id == id {
      @sheets[at].contents == contents and @sheets[at].is_revision_of(before)
    } else {
      @sheets[at] == before
    }
  }

  @check_unchanged(id, shown)
  if @sheets.any(sheet => sheet.id != id and sheet.is_called(contents.name)) {
    fail Refusal.name_taken
  }

  at = @position_of(id) else panic("the sheet was just found")
  @sheets[at].revise(contents)
}

// Another tab may have removed a sheet, so these do nothing for an id that has gone.

pub fn Binder.remove(edit self, id: Int) {
  claim every sheet: Sheet {
    @sheets.has(sheet) == ((old @sheets).has(sheet) and sheet.id != id)
  }

  claim @chosen_id == if old @chosen_id == id { none } else { old @chosen_id }

  if @chosen_id == id { @chosen_id = none }
  _ = @sheets.remove(@position_of(id) else return)
}

pub fn Binder.choose(edit self, id: Int?) {
  claim @sheets == old @sheets
  claim @chosen_id == if any sheet in @sheets { sheet.id == id } { id } else { none }

  @chosen_id = if @sheets.any(sheet => sheet.id == id) { id } else { none }
}

pub fn Binder.reach(edit self, member: Int, place: Place) {
  claim @chosen_id == old @chosen_id and @sheets.size == old @sheets.size
  claim every at, before in old @sheets { @sheets[at].has_reached(before, member, place) }

  for edit sheet in @sheets { sheet.reach(member, place) }
}

pub fn Binder.take_call(edit self, member: Int, review: Review) {
  claim @chosen_id == old @chosen_id and @sheets.size == old @sheets.size
  claim every at, before in old @sheets { @sheets[at].has_taken_call(before, member, review) }

  for edit sheet in @sheets { sheet.take_call(member, review) }
}

pub fn Binder.restart(edit self) {
  claim @chosen_id == old @chosen_id and @sheets.size == old @sheets.size
  claim every at, before in old @sheets { @sheets[at].has_restarted(before) }

  for edit sheet in @sheets { sheet.restart() }
}

pub fn Binder.forget(edit self, member: Int) {
  claim @chosen_id == old @chosen_id and @sheets.size == old @sheets.size
  claim every at, before in old @sheets { @sheets[at].has_forgotten(before, member) }

  for edit sheet in @sheets { sheet.forget(member) }
}
