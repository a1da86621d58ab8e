// Why the page won't take a member's name.
import ../rules/circle { Refusal }
import ../rules/member { longest_name }

// A sheet's name goes by the same rule.
pub const bad_name_text: Text = "Give a name of 1 to {longest_name} characters."

pub fn refusal_text(refusal: Refusal) -> Text {
  match refusal {
    :name_taken => "Someone in the circle already has that name."
    :member_gone => "This member has been removed, so nothing was saved."
    :member_renamed =>
      "This member has been renamed since you opened this form, so nothing was saved."
  }
}
