import json { Json }
import ../helpers/samples { figure_of, scale_of }

data Owed is Json { plan: Plan }

test "each way that a return has been saved is read as that return, and is saved the same way" {
  batch = Batch {
    sheet_id: 2,
    sheet_name: "Bore",
    number: 1,
    unit: "mm",
    scale: scale_of("50", "56"),
    figures: [figure_of("56.5")],
  }

  saved_batch = `{"sheet_id":2,"sheet_name":"Bore","number":1,"unit":"mm","scale":`
    + `{"center":{"units":500000,"decimals":0},"limit":{"units":560000,"decimals":0}},`
    + `"figures":[{"units":565000,"decimals":1}]}`

  (saved, origin) = each<(Text, Origin)>(
    (`{"signal":[{"spike":3},"faint"]}`, :unrecorded),
    (`{"comeback":[{"spike":3},"faint",[4,32]]}`, :made_up([4, 32])),
    (`{"sheet_comeback":[{"spike":3},"faint",` + saved_batch + "]}", :sheet(batch)),
  )

  text = "\{\"plan\":{saved}}"
  owed = json.decode<Owed>(text)
  expect owed.plan == :returning(Return { rule: :spike(3), form: :faint, origin })
  expect json.encode(owed) == text
}
