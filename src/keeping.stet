// Decides which earlier cases stay, what values they get for the new settings, and what's added.
import ./dissolve { Kept, SearchOptions }
import ./draft { Draft }
import ./ledger { Ledger }
import ./placing { Pins }
import ./plan { Case }

// An earlier case that the plan allows, and its position in the ledger.
data Survivor { at: Size, case: Case }

// Records each earlier case's fate. Returns the cases to add, in the order that they're numbered.
pub fn fit_to_plan(edit ledger: Ledger, old_cases: [Case], options: SearchOptions) -> List<Case> {
  claim ledger.plan == old ledger.plan and ledger.earlier == old ledger.earlier

  var survivors = List<Survivor>()
  for at, fate in ledger.fates {
    if fate is :kept(case) { survivors.push(Survivor { at, case }) }
  }

  pins = ledger.earlier.is_new.map(is_new => not is_new)
  missing = place_required(edit ledger, edit survivors, pins)

  kept = Kept { cases: survivors.map(survivor => survivor.case), pins }
  var filled_in = dissolve.shrink_around(ledger.plan, kept, old_cases, options)
  added = filled_in.split_off(survivors.size).sorted()

  var draft = Draft.new(ledger.plan, ledger.plan.required + added, kept: filled_in)
  for position, survivor in reverse survivors {
    ledger.keep_as(survivor.at, filled_in[position])
    if draft.unique_pair_count(position) == 0 {
      draft.remove(position)
      ledger.retire(survivor.at)
    }
  }

  missing + added
}

// Each required case takes the first of the survivors that agrees with it, which leaves the list.
// Returns those that found none.
fn place_required(edit ledger: Ledger, edit survivors: List<Survivor>, pins: Pins) -> List<Case> {
  claim ledger.plan == old ledger.plan and ledger.earlier == old ledger.earlier

  var missing = List<Case>()
  for required in Set.of(ledger.plan.required) {
    match survivors.find_where(survivor => agree_where(pins, survivor.case, required)) {
      some(position) => ledger.keep_as(survivors.remove(position).at, required)
      none => missing.push(required)
    }
  }

  missing
}

fn agree_where(pins: Pins, one: [Size], other: [Size]) -> Bool {
  for setting, is_pinned in pins {
    if is_pinned and one[setting] != other[setting] { return false }
  }

  true
}
