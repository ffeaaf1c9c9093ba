import ./samples { forbid, plan_of }

// These four cases test every pair of three settings with two values each.
const four: List<Case> = [[0, 0, 0], [0, 1, 1], [1, 0, 1], [1, 1, 0]]
const five: List<Case> = four + [[1, 1, 1]]

fn three_settings() -> Plan { plan_of([2, 2, 2]) }

test "a case that adds no pair may go" { expect find_breach(three_settings(), five, four) is none }

test "a case with a pair of its own may not go" {
  var cases = copy four
  cases.remove(each(0..4))
  expect find_breach(three_settings(), four, cases) == :pair_lost
}

test "a case needs one known value for each setting" {
  wrong: Case = each([0, 0], [0, 0, 0, 0], [0, 0, 2])
  expect find_breach(three_settings(), five, four + [wrong]) == :not_runnable
}

test "only the whole of a combination is forbidden" {
  plan = Plan { ..three_settings(), forbidden: [forbid([(0, 1), (1, 1), (2, 1)])] }
  expect find_breach(plan, five, four) is none
  expect find_breach(plan, five, five) == :forbidden
}

test "a required case has to stay, even if it adds no pair" {
  plan = Plan { ..three_settings(), required: [[1, 1, 1]] }
  expect find_breach(plan, five, four) == :required_missing
}

test "the old suite's duplicates leave no room to grow" {
  expect find_breach(three_settings(), four + four, five) == :grown
}

test "each earlier case that the plan allows makes room for one more" {
  expect find_breach(three_settings(), four, five, room_to_grow: 1) is none
  expect find_breach(three_settings(), four, five + [[0, 0, 1]], room_to_grow: 1) == :grown
}
