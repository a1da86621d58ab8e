// The changes that throw rules away, and so can be undone.
import widgets/dialog
import widgets/toasts
import ../rules/rule { Rule }
import ../rules/rulebook { Preset, Rulebook }
import ../words/rule_words { definition }
import ./saved

var after_change: Rulebook? = none

pub action use_preset(preset: Preset) {
  skip if running

  // Undo is soon gone, and the circle's own rules would then have to be made again from memory.
  lost = saved.rulebook.own_rules().map(rule => "“{definition(rule)}”")
  if not lost.is_empty() {
    is_agreed = await dialog.confirm(
      "Replace the list with the {preset.label} set?",
      detail: "This removes {lost.join(" and ")}.",
      accept: "Replace the list",
      is_destructive: true,
    )

    if not is_agreed { return }
  }

  before = copy saved.rulebook
  if before == Rulebook.of(preset) { return }
  saved.set_rulebook(Rulebook.of(preset))
  offer_undo("The list is now the {preset.label} set.", before)
}

pub fn remove_rule(rule: Rule) {
  before = copy saved.rulebook
  saved.remove_rule(rule)
  offer_undo("Removed “{definition(rule)}”.", before)
}

action offer_undo(notice: Text, before: Rulebook) {
  restart if running

  @after_change = copy saved.rulebook
  if await toasts.show_with_button(notice, "Undo") { saved.set_rulebook(before) }
}

// The offer is taken back as soon as the list changes again, since Undo would lose that change.
task withdraw_undo {
  run while @after_change is some(book) and book != saved.rulebook

  offer_undo.stop()
  @after_change = none
}
