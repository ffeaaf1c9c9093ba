import ./earlier { EarlierSuite }
import ./ledger { Fate }
import ./old_generator { generate_cases }
import ./plan { Plan }
import ./samples { plan_of }

fn fitted(plan: Plan, saved: Str) -> (List<Fate>, List<Case>) {
  var ledger = Ledger.new(plan, EarlierSuite.read(plan.settings, saved))
  added = fit_to_plan(edit ledger, generate_cases(plan), SearchOptions { effort: 2000, seed: 0 })
  (ledger.fates, added)
}

test "required cases take the lowest numbers that agree, in the plan's order" {
  plan = Plan { ..plan_of([1, 3]), required: [[0, 2], [0, 0], [0, 1]] }
  expect fitted(plan, "case,s0\n9,v0\n4,v0") == ([:kept([0, 2]), :kept([0, 0])], [[0, 1]])
}

test "a required case that's listed twice takes just one earlier case" {
  plan = Plan { ..plan_of([1, 2]), required: [[0, 1], [0, 1]] }
  expect fitted(plan, "case,s0\n1,v0\n2,v0") == ([:kept([0, 1]), :kept([0, 0])], [])
}

test "required cases are added first, and then the rest by the order of their values" {
  plan = Plan { ..plan_of([2, 3]), required: [[1, 1], [0, 2]] }
  expect fitted(plan, "case,s0,s1\n1,v0,v1").1 == [[1, 1], [0, 2], [0, 0], [1, 0], [1, 2]]
}

test "of two cases with the same pairs, the higher goes" {
  expect fitted(plan_of([1, 1]), "case,s0,s1\n10,v0,v0\n9,v0,v0\n11,v0,v0")
    == ([:kept([0, 0]), :not_needed([0, 0]), :not_needed([0, 0])], [])
}

test "a case that a required one took stays, even if it adds no pair" {
  plan = Plan { ..plan_of([2, 2, 2]), required: [[1, 1, 1]] }
  saved = "case,s0,s1,s2\n1,v0,v0,v0\n2,v0,v1,v1\n3,v1,v0,v1\n4,v1,v1,v0\n5,v1,v1,v1"
  (fates, added) = fitted(plan, saved)
  expect fates.all(fate => fate is :kept(_)) and added.is_empty()
}
