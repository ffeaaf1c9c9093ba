// Checks that the old generator did its job: each pair is either tested, or shown to be forbidden.
import ./dead_ends { DeadEnds }
import ./plan { Case, Choice, Plan }
import ./promises { is_allowed, tests_allowed_pairs, tests_allowed_pairs_of }

pub fn misses_a_pair(plan: Plan, cases: [Case]) -> Bool {
  claim result or tests_allowed_pairs(plan, cases)

  var dead_ends = DeadEnds.new(plan)
  for second in 0..plan.settings.size {
    for first in 0..second {
      if misses_a_pair_of(edit dead_ends, first, second, cases) { return true }
    }
  }

  false
}

fn misses_a_pair_of(edit dead_ends: DeadEnds, first: Size, second: Size, cases: [Case]) -> Bool {
  require first < second < dead_ends.plan.settings.size
  claim dead_ends.plan == old dead_ends.plan
  claim result or tests_allowed_pairs_of(dead_ends.plan, first, second, cases)

  tested = Set.of(cases.map(case => (case.get(first), case.get(second))))
  for x in 0..dead_ends.plan.settings[first].values.size {
    invariant every case: Case {
      if is_allowed(dead_ends.plan, case) and case[first] < x {
        tested.has((case[first], case[second]))
      }
    }

    for y in 0..dead_ends.plan.settings[second].values.size {
      invariant every case: Case {
        if is_allowed(dead_ends.plan, case) and case[first] == x and case[second] < y {
          tested.has((case[first], case[second]))
        }
      }

      if tested.has((x, y)) { continue }

      one = Choice { setting: first, value: x }
      other = Choice { setting: second, value: y }
      if not dead_ends.rules_out(one, other) { return true }
    }
  }

  false
}
