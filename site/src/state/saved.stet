// The circle as this browser keeps it. Every tab shows the same one.
import storage
import ../rules/circle { Circle }
import ../rules/member { follow_up_window }
import ../rules/trial { Review }

live slot = storage.slot("circle", Circle())

pub live rulebook = @slot.value.rulebook
pub live rules = @rulebook.active()
pub live learner = @slot.value.learner()

pub fn record(id: Int, review: Review) {
  delay = Random.below(follow_up_window)
  @slot.change(circle => circle.record(id, review, delay))
}
