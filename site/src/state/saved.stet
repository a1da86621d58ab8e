// The circle as this browser keeps it. Every tab shows the same one.
import random { Rng }
import storage
import ../rules/circle { Circle }
import ../rules/figure { Figure }
import ../rules/member { Name, follow_up_window }
import ../rules/rule { Rule }
import ../rules/rulebook { Rulebook }
import ../rules/sheet { Contents, Place }
import ../rules/trial { Review, Trial }

live slot = storage.slot("circle", Circle())

pub live is_unreadable = @slot.is_unreadable
pub live rulebook = @slot.value.rulebook
pub live rules = @rulebook.active()
pub live members = @slot.value.members
pub live learner = @slot.value.learner()
pub live binder = @slot.value.binder
pub live due_place = @slot.value.due_place()

pub fn next_trial(edit rng: Rng) -> Trial { @slot.value.next_trial(edit rng) }
pub fn reach(id: Int, place: Place) { @slot.change(circle => circle.reach(id, place)) }

pub fn record(id: Int, review: Review) {
  delay = Random.below(follow_up_window)
  @slot.change(circle => circle.record(id, review, delay))
}

pub fn set_rulebook(book: Rulebook) { @slot.change(circle => circle.set_rulebook(book)) }

fn change_rulebook<E>(change: pure fn(edit Rulebook) fails E) {
  @slot.change(circle => {
    var book = copy circle.rulebook
    change(edit book)
    circle.set_rulebook(book)
  })
}

pub fn set_active(rule: Rule, is_active: Bool) {
  change_rulebook(book => book.set_active(rule, is_active))
}

pub fn remove_rule(rule: Rule) { change_rulebook(book => book.remove(rule)) }

pub fn put_rule(rule: Rule, replaced: Rule?) { change_rulebook(book => book.put(rule, replaced)) }

pub fn add_member(name: Name) { @slot.change(circle => circle.add(name)) }

pub fn rename_member(id: Int, shown: Name, name: Name) {
  @slot.change(circle => circle.rename(id, shown, name))
}

pub fn remove_member(id: Int) { @slot.change(circle => circle.remove(id)) }
pub fn give_turn(id: Int) { @slot.change(circle => circle.give_turn(id)) }

pub fn add_sheet(contents: Contents) { @slot.change(circle => circle.binder.add(contents)) }
pub fn choose_sheet(id: Int?) { @slot.change(circle => circle.binder.choose(id)) }
pub fn remove_sheet(id: Int) { @slot.change(circle => circle.binder.remove(id)) }

pub fn extend_sheet(id: Int, figures: [Figure]) {
  @slot.change(circle => circle.binder.extend(id, figures))
}

// It reads the circle again, since a tab that was asleep may not have heard of a change.
pub fn check_sheet_unchanged(id: Int, shown: Contents) {
  @slot.read_again()
  @binder.check_unchanged(id, shown)
}

pub fn revise_sheet(id: Int, shown: Contents, contents: Contents) {
  @slot.change(circle => circle.binder.revise(id, shown, contents))
}
