import ./samples { forbid, plan_of }

test "a case's unique pairs move into a spare position" {
  // Each case has a pair of its own, so none could simply be dropped.
  cases: List<Case> = [[0, 0, 0], [0, 1, 0], [1, 0, 1], [1, 1, 0], [0, 1, 1]]
  expect shrink(plan_of([2, 2, 2]), cases).size == 4
}

test "a spare position isn't used if that would be forbidden" {
  plan = Plan { ..plan_of([2, 2, 2]), forbidden: [forbid([(0, 0), (1, 0), (2, 0)])] }
  cases: List<Case> = [[0, 0, 1], [0, 1, 0], [1, 0, 0], [0, 1, 1], [1, 0, 1], [1, 1, 0]]
  expect not shrink(plan, cases).has([0, 0, 0])
}

test "required cases come first, once each, even if they add no pair" {
  required: List<Case> = [[1, 1, 1], [0, 0, 0], [1, 1, 0], [1, 0, 1], [0, 1, 1]]
  plan = Plan { ..plan_of([2, 2, 2]), required: required + [[1, 1, 1]] }
  expect shrink(plan, [[0, 0, 1]] + required) == required
}
