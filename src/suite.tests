import ./samples { forbid, plan_of }

test "duplicates are dropped, and the order is kept" {
  expect Suite.from_old(plan_of([2, 2]), [[1, 1], [0, 1], [1, 1]]).cases == [[1, 1], [0, 1]]
}

test "old cases that don't follow the plan are refused" {
  plan = Plan { ..plan_of([2, 2]), forbidden: [forbid([(0, 1), (1, 0)])], required: [[0, 1]] }
  expect Suite.from_old(plan, [[0, 1], [0]]) fails :not_runnable
  expect Suite.from_old(plan, [[0, 1], [1, 0]]) fails :forbidden
  expect Suite.from_old(plan, [[0, 0]]) fails :required_missing
}
