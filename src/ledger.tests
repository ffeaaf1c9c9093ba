import ./samples { forbid, plan_of }

fn ledger_of(plan: Plan, saved: Str) -> Ledger {
  Ledger.new(plan, EarlierSuite.read(plan.settings, saved))
}

test "a value that has gone is the reason, even if the case is also forbidden" {
  plan = Plan { ..plan_of([2, 2, 2]), forbidden: [forbid([(0, 1)])] }
  ledger = ledger_of(plan, "case,s2,s1,s0\n1,v0,v1,v0\n2,v0,v0,v1\n3,V0,v0,v1\n4,x,x,v0")
  expect ledger.fates == [:kept([0, 1, 0]), :forbidden, :unknown_value(2), :unknown_value(1)]
  expect ledger.allowed_count() == 1
}

test "a case is only forbidden if no values of the new settings can save it" {
  // With s0=v0, s1 has to be v1. With s0=v1, it has to be v0, and that leaves s2 no value.
  forbidden = [
    forbid([(0, 0), (1, 0)]),
    forbid([(0, 1), (1, 1)]),
    forbid([(1, 0), (2, 0)]),
    forbid([(1, 0), (2, 1)]),
  ]

  ledger = ledger_of(Plan { ..plan_of([2, 2, 2]), forbidden }, "case,s0\n1,v0\n2,v1")
  expect ledger.fates == [:kept([0, 1, 0]), :forbidden]
}

test "a case that isn't needed still counts as allowed" {
  var ledger = ledger_of(plan_of([2, 2]), "case,s0\n1,v1")
  ledger.keep_as(0, [1, 1])
  ledger.retire(0)
  expect ledger.fates == [:not_needed([1, 1])] and ledger.allowed_count() == 1
}
