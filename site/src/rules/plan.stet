// What the dealer can be asked for.
import ./batch { Batch }
import ./form { Form }
import ./rule { Kind, Reading, Rule, kind_of }

// A comeback is an overlooked signal's return. `missed` has the points up to where it was complete.
// One from a sheet keeps its whole batch, which may have to come again after the sheet has gone.
pub type Plan =
  | scatter
  | signal(rule: Rule, form: Form)
  | near_miss(rule: Rule)
  | comeback(rule: Rule, form: Form, missed: List<Reading>)
  | sheet_comeback(rule: Rule, form: Form, batch: Batch)

// The kind of signal that a follow-up brings back, if it's a return. Older saves have a return as a
// plain signal.
pub fn Plan.returning(self) -> Kind? {
  match self {
    :comeback(rule, _, _) | :sheet_comeback(rule, _, _) | :signal(rule, _) => kind_of(rule)
    :scatter | :near_miss(_) => none
  }
}
