import ./samples { plan_of }

fn listed(plan: Plan, setting: Size, cases: [Case]) -> List<Case> {
  order(plan, setting, cases).map(at => cases[at])
}

expect order(plan_of([2, 2]), 0, []) == []

test "the groups follow the setting's values, and each is sorted, first setting first" {
  expect listed(plan_of([2, 3, 2]), 1, [[1, 2, 0], [1, 0, 1], [0, 2, 1], [1, 0, 0]])
    == [[1, 0, 0], [1, 0, 1], [0, 2, 1], [1, 2, 0]]
}

test "required cases head their own groups, in the order that the plan first lists them" {
  plan = Plan { ..plan_of([3, 2]), required: [[2, 1], [1, 0], [1, 1], [2, 1]] }
  expect listed(plan, 1, [[0, 0], [0, 1], [1, 0], [1, 1], [2, 0], [2, 1]])
    == [[1, 0], [0, 0], [2, 0], [2, 1], [1, 1], [0, 1]]
}
