// The order of a suite that's grouped by one setting.
import ./plan { Case, Plan }

// The setting's value decides first. Within a group, the required cases lead, in the plan's order.
spec fn may_precede(plan: Plan, setting: Int, one: Case, other: Case) -> Bool {
  (x, y) = (one.get(setting) else 0, other.get(setting) else 0)
  if x != y { return x < y }

  match (plan.required.find(one), plan.required.find(other)) {
    (some(first), some(second)) => first <= second
    (some(_), none) => true
    (none, some(_)) => false
    (none, none) => one <= other
  }
}

pub spec fn is_grouped(plan: Plan, setting: Int, cases: [Case], positions: [Int]) -> Bool {
  every below in 0..positions.size {
    every above in 0..below {
      cases.get(positions[above]) is some(one)
        and cases.get(positions[below]) is some(other)
        and may_precede(plan, setting, one, other)
    }
  }
}

// A tester who works down the page never has to go back to a value of the setting.
pub spec fn never_goes_back(setting: Int, cases: [Case], positions: [Int]) -> Bool {
  values = positions.map(at => cases.get(at)?.get(setting) else 0)
  every last in 0..values.size {
    every first in 0..last {
      if values[first] == values[last] {
        every between in first..last { values[between] == values[last] }
      }
    }
  }
}

pub fn all_positions(cases: [Case]) -> List<Size> {
  claim result == range_list(0, cases.size)

  List.filled_by(cases.size, at => Size(at))
}

// Returns the positions of the cases, in the order that they're listed.
pub fn order(plan: Plan, setting: Size, cases: [Case]) -> List<Size> {
  claim is_permutation(result, range_list(0, cases.size))
  claim is_grouped(plan, setting, cases, result)
  claim never_goes_back(setting, cases, result)

  all_positions(cases).sorted_by(at => key(plan, setting, cases[at]))
}

fn key(plan: Plan, setting: Size, case: Case) -> (Size, Int, [Size]) {
  (case[setting], plan.required.find(case) else plan.required.size, case)
}
