import ../helpers/answers { stopped }
import ../helpers/samples { starter, starting_with }
import ../rules/rule { Reading, Rule }

// The positions that are marked as fitting and as not, after a stop at the last of these points.
fn marked(rules: [Rule], shown: [Reading], picks: [Size]) -> (List<Size>, List<Size>) {
  review = stopped(starting_with(rules, shown), shown.size, picks)
  account = featured(review) else panic("nothing was nearest")
  (account.fitting, account.breaking)
}

test "a selection that's one short is marked as fitting, beside the point that ends it" {
  shown: List<Reading> = [12, 19, 2, 4, 7, -6, -4, -2, -1, 1, -5]
  climb: List<Size> = [5, 6, 7, 8, 9]
  expect marked(starter, shown[..10], climb) == (climb, [4])
  expect marked(starter, shown, climb) == (climb, [10])
  expect marked(starter, shown[5..10], [0, 1, 2, 3, 4]) == ([0, 1, 2, 3, 4], [])
  expect marked([:climb(5)], [4, 17, -5, -3, -2, -1], [2, 3, 4, 5]) == ([2, 3, 4, 5], [1])
}
