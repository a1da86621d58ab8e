import json { Json }
import ./figure { figure_of, scale_of }

// The return of a signal that was missed on these made-up points.
pub fn return_of(rule: Rule, form: Form, points: [Reading]) -> Plan {
  :returning(Return { rule, form, origin: :made_up(points) })
}

// A return that has passed to this rule from another.
pub fn passed_to(rule: Rule, form: Form) -> Plan {
  :returning(Return { rule, form, origin: :other_rule })
}

data Owed is Json { plan: Plan }

test "each way that a return has been saved is read as that return, and is saved the same way" {
  batch = Batch {
    sheet_id: 2,
    sheet_name: "Bore",
    number: 1,
    unit: "mm",
    scale: scale_of("50", "56"),
    figures: [figure_of("56.5")],
  }

  saved_batch = `{"sheet_id":2,"sheet_name":"Bore","number":1,"unit":"mm","scale":`
    + `{"center":{"units":500000,"decimals":0},"limit":{"units":560000,"decimals":0}},`
    + `"figures":[{"units":565000,"decimals":1}]}`

  (saved, origin) = each<(Text, Origin)>(
    (`{"signal":[{"spike":3},"faint"]}`, :unrecorded),
    (`{"comeback":[{"spike":3},"faint",[4,32]]}`, :made_up([4, 32])),
    (`{"sheet_comeback":[{"spike":3},"faint",` + saved_batch + "]}", :sheet(batch)),
  )

  text = "\{\"plan\":{saved}}"
  owed = json.decode<Owed>(text)
  expect owed.plan == :returning(Return { rule: :spike(3), form: :faint, origin })
  expect json.encode(owed) == text
}
