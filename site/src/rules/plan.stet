// What the dealer can be asked for. A follow-up is a plan that a member is owed, and is saved.
import ./batch { Batch }
import ./form { Form }
import ./rule { Kind, Reading, Rule, kind_of }

pub type Plan = scatter | signal(rule: Rule, form: Form) | near_miss(rule: Rule) | returning(Return)

// An overlooked signal that's to come back, in this form.
pub data Return { rule: Rule, form: Form, origin: Origin }

// What's known of the signal that was overlooked.
pub type Origin =
  // These are the points up to where it was complete.
  | made_up(points: List<Reading>)
  // The whole batch is kept, since it may have to come again after its sheet has gone.
  | sheet(batch: Batch)
  // The return has passed to this rule from another, whose points say nothing about this one.
  | other_rule
  // The first version of the page kept nothing of it, and dealt its return like any new signal.
  | unrecorded

// The kind of signal that comes back, if this is a return.
pub fn Plan.kind_of_return(self) -> Kind? {
  if self is :returning(owed) { kind_of(owed.rule) } else { none }
}

// A plan as it's saved. Returns were added to this in three steps, and the names have to stay.
pub type SavedPlan =
  | scatter
  | signal(rule: Rule, form: Form)
  | near_miss(rule: Rule)
  | comeback(rule: Rule, form: Form, missed: List<Reading>)
  | sheet_comeback(rule: Rule, form: Form, batch: Batch)

pub Plan is StandIn {
  fn stand_in(self) -> SavedPlan {
    match self {
      :scatter => :scatter
      :signal(rule, form) => :signal(rule, form)
      :near_miss(rule) => :near_miss(rule)
      :returning(Return { rule, form, origin }) => match origin {
        :made_up(points) => :comeback(rule, form, points)
        :sheet(batch) => :sheet_comeback(rule, form, batch)
        :other_rule => :comeback(rule, form, [])
        :unrecorded => :signal(rule, form)
      }
    }
  }

  // Nobody is owed a new signal, so one that was saved is a return.
  fn from_stand_in(take saved: SavedPlan) -> Plan? {
    (rule, form, origin): (Rule, Form, Origin) = match saved {
      :scatter => return :scatter
      :near_miss(rule) => return :near_miss(rule)
      :signal(rule, form) => (rule, form, :unrecorded)
      :comeback(rule, form, []) => (rule, form, :other_rule)
      :comeback(rule, form, points) => (rule, form, :made_up(points))
      :sheet_comeback(rule, form, batch) => (rule, form, :sheet(batch))
    }

    :returning(Return { rule, form, origin })
  }
}

// Whatever any version of the page saved can be read, and is saved again just as it was.
pub proof fn a_saved_plan_is_kept(saved: SavedPlan) {
  claim Plan.from_stand_in(saved) is some(plan) and plan.stand_in() == saved
}
