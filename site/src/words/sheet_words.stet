// How the page describes a sheet, and why it won't take one or add to it.
import ../rules/batch { Batch }
import ../rules/binder { NotAdded, Refusal, most_sheets }
import ../rules/figure { most_decimals, most_whole_digits }
import ../rules/habits { Source }
import ../rules/member { Member }
import ../rules/sheet { Contents, Sheet, fewest_measurements, most_measurements }
import ../rules/sheet_form { Flaw }
import ./member_words { bad_name_text }

fn with_unit(figure: Str, unit: Str) -> Text {
  if unit.is_empty() { figure } else { "{figure} {unit}" }
}

pub fn measurement(batch: Batch, at: Size) -> Text {
  with_unit(batch.figures[at].text(), batch.unit)
}

pub fn summary(contents: Contents) -> Text {
  (scale, unit) = (contents.scale, contents.unit)
  "{contents.figures.size} measurements. The center line is {with_unit(scale.line_text(0), unit)}, "
    + "and the limits are {scale.line_text(-3)} and {with_unit(scale.line_text(3), unit)}."
}

pub fn progress_text(sheet: Sheet, member: Member) -> Text {
  (answered, count) = (sheet.answered(member.id), sheet.batch_count())
  if answered < count {
    "{member.name} has answered {answered} of {count.with_noun("batch", "batches")}."
  } else {
    "{member.name} has finished this sheet, and now gets made-up charts."
  }
}

pub fn source_text(source: Source) -> Text {
  "{source.sheet_name}, batch {source.batch_number}{if source.is_return { ", as a return" } else { "" }}"
}

pub fn flaw_text(flaw: Flaw) -> Text {
  hint = "Write just a number, with up to {most_whole_digits} digits before a decimal point and {most_decimals} after, and no comma."
  match flaw {
    :bad_name => bad_name_text
    :bad_center => "The center line isn't a figure. {hint}"
    :bad_limit => "The upper limit isn't a figure. {hint}"
    :limit_too_low => "The upper limit has to be above the center line."
    :bad_row(number, text) => "Row {number}, “{opening(text)}”, isn't a figure. {hint}"
    :wrong_count(count) => "A sheet takes {fewest_measurements} to {most_measurements} measurements, and this has {count}."
  }
}

// A whole sheet may have been pasted into one row.
fn opening(row: Str) -> Text {
  start = row.first_bytes(24)
  if start == row { row } else { "{start}…" }
}

pub fn refusal_text(refusal: Refusal) -> Text {
  match refusal {
    :full => "The circle keeps {most_sheets} sheets at most. Remove one to make room."
    :name_taken => "Another sheet already has that name."
    :sheet_gone => "This sheet has been removed, so nothing was saved."
    :sheet_changed => "This sheet has changed since you opened this form, so nothing was saved. Cancel, and edit it again."
  }
}

pub fn not_added_text(reason: NotAdded) -> Text {
  most = "A sheet takes up to {most_measurements} measurements"
  match reason {
    :sheet_gone => "This sheet has been removed, so nothing was added."
    :no_measurement => "Paste at least one measurement."
    :too_many(_, 0) => "{most}. This one is full, so no more would fit."
    :too_many(count, room) => "{most}. You've pasted {count}, and only {room} more would fit."
  }
}
