import ./samples { forbid, plan_of }

test "each case that has a pair of its own is missed" {
  var cases: List<Case> = [[0, 0, 0], [0, 1, 1], [1, 0, 1], [1, 1, 0]]
  expect not misses_a_pair(plan_of([2, 2, 2]), cases)

  cases.remove(each(0..4))
  expect misses_a_pair(plan_of([2, 2, 2]), cases)
}

test "a pair may be left out only if every case with it is forbidden" {
  // These have every pair but the first values of the first two settings.
  cases: List<Case> = [[0, 1, 0], [0, 1, 1], [1, 0, 0], [1, 0, 1], [1, 1, 0]]
  var plan = Plan { ..plan_of([2, 2, 2]), forbidden: [forbid([(0, 0), (1, 0), (2, 0)])] }
  expect misses_a_pair(plan, cases)

  plan.forbidden.push(forbid([(0, 0), (1, 0), (2, 1)]))
  expect not misses_a_pair(plan, cases)
}
