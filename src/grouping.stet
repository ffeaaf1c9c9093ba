// The order of a suite that's grouped by one setting.
import ./plan { Case, Plan }

pub fn ungrouped(count: Size) -> List<Size> { List.filled_by(count, at => Size(at)) }

// Returns the positions of the cases, in the order that they're listed.
pub fn order(plan: Plan, setting: Size, cases: [Case]) -> List<Size> {
  keys = cases.map(case => (case[setting], plan.required.find(case) else plan.required.size, case))
  ungrouped(cases.size).sorted_by(at => keys[at])
}
