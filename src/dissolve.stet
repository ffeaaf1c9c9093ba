// The search. It takes a case out, and moves the pairs that only it tested into other cases.
import ./draft { Draft }
import ./pairs { Pair }
import ./plan { Case, Plan, has_combination }

// Returns the required cases, and then what's left of the others.
pub fn shrink(plan: Plan, cases: [Case]) -> List<Case> {
  var draft = Draft.new(plan, cases)
  while dissolve_one(plan, draft) is some(smaller) { draft = smaller }

  Set.of(plan.required).into_list() + draft.cases
}

fn dissolve_one(plan: Plan, draft: Draft) -> Draft? {
  for at in easiest_first(draft) {
    var attempt = draft
    attempt.remove(at)
    if rehome_all(plan, edit attempt) { return attempt }
  }

  none
}

// The positions of the cases, starting with the one that has the fewest pairs to move.
fn easiest_first(draft: Draft) -> List<Size> {
  unique_counts = List.filled_by(draft.cases.size, at => draft.unique_pair_count(at))
  List.filled_by(draft.cases.size, at => Size(at)).sorted_by(at => unique_counts[at])
}

fn rehome_all(plan: Plan, edit draft: Draft) -> Bool {
  while not draft.homeless().is_empty() {
    (at, changed) = find_room(plan, draft, draft.homeless().key_at(0)) else return false
    draft.replace(at, changed)
  }

  true
}

fn find_room(plan: Plan, draft: Draft, pair: Pair) -> (Size, Case)? {
  for at, case in draft.cases {
    var changed = case
    for choice in [pair.first, pair.second] { changed[choice.setting] = choice.value }
    if plan.forbidden.any(combination => has_combination(changed, combination)) { continue }
    if draft.has_room(at, changed) { return (at, changed) }
  }

  none
}
