import json

test "a circle that was saved before follow-ups kept their points is still read" {
  saved = concat([
    `{"rulebook":{"listings":[{"rule":{"run":8},"is_active":true}]},"members":[`,
    `{"id":1,"name":"Guest","finished":0,"log":[],"upcoming":[null,null,null]},`,
    `{"id":3,"name":"Bo","finished":0,"log":[],`,
    `"upcoming":[null,{"signal":[{"run":8},"subtle"]},null]}],"turn":1,"next_id":4}`,
  ])

  expect json.decode<Circle>(saved).learner().upcoming[1] == :signal(:run(8), :subtle)
}
