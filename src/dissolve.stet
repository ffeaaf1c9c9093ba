// The search. It takes a case out, and moves the pairs that only it tested into other cases.
//
// A pair goes where it pushes out the least. In a spare position that's nothing, and otherwise what
// it pushed out is moved in turn. If some pair never finds a home, the attempt is dropped.
import random { Rng }
import ./draft { Draft }
import ./pairs { Pair }
import ./placing { Pins, Placer }
import ./plan { Case, Plan }

pub data SearchOptions {
  effort: Size,  // How many moves may be spent on one attempt to dissolve a case.
  seed: Int,
}

// Cases that are never dissolved, and can only take in a pair where they aren't pinned.
pub data Kept { cases: List<Case>, pins: Pins }

fn Kept.nothing(plan: Plan) -> Kept { Kept { cases: [], pins: plan.settings.map(_ => false) } }

// The search ends when this many different cases in a row have refused to dissolve.
const attempts = 3

// Most moves only look at cases that have half of the pair already, which is much faster
// and does as well. One move in this many looks at them all.
const wide_move_odds = 10

// Returns the required cases, and then what's left of the others.
pub fn shrink(plan: Plan, cases: [Case], options: SearchOptions) -> List<Case> {
  Set.of(plan.required).into_list() + shrink_around(plan, Kept.nothing(plan), cases, options)
}

// Returns the kept cases, and then what's left of the others that aren't required. Each of those
// has a pair of its own, since a case with none dissolves without a move.
pub fn shrink_around(plan: Plan, kept: Kept, cases: [Case], options: SearchOptions) -> List<Case> {
  var draft = Draft.new(plan, cases, kept.cases)
  var search = Search {
    placer: Placer.new(plan),
    kept,
    no_pins: plan.settings.map(_ => false),
    effort: options.effort,
    rng: random.new(options.seed),
  }

  fewest = fewest_besides_required(plan, kept, cases)
  while draft.cases.size > fewest { draft = search.dissolve_one(draft) else break }

  draft.cases
}

// A case tests just one pair of any two settings. So each of their pairs that no required case
// tests needs a case to itself, and searching for fewer would be a waste of time.
fn fewest_besides_required(plan: Plan, kept: Kept, cases: [Case]) -> Int {
  var fewest = kept.cases.size
  for second in 0..plan.settings.size {
    for first in 0..second {
      var pairs = Set.of(cases.map(case => (case[first], case[second])))
      for case in plan.required { pairs.swap_remove((case[first], case[second])) }
      if kept.pins[first] and kept.pins[second] {
        // The kept cases are stuck with their pairs, so the rest need cases besides those.
        for case in kept.cases { pairs.swap_remove((case[first], case[second])) }
        fewest = max(fewest, kept.cases.size + pairs.size)
      } else {
        fewest = max(fewest, pairs.size)
      }
    }
  }

  fewest
}

type Search { placer: Placer, kept: Kept, no_pins: Pins, effort: Size, rng: Rng }

// The case at `at` becomes `changed`.
type Move { at: Size, changed: Case, cost: Int }

fn Search.dissolve_one(edit self, draft: Draft) -> Draft? {
  for at in easiest_first(draft, @kept.cases.size).first_items(attempts) {
    var attempt = copy draft  // A failed attempt has to leave the draft as it was.
    attempt.remove(at)
    if @rehome_all(edit attempt) { return attempt }
  }

  none
}

// The positions of the cases that may go, starting with the one that has the fewest pairs to move.
fn easiest_first(draft: Draft, kept_count: Size) -> List<Size> {
  positions = List.filled_by(draft.cases.size - kept_count, n => Size(kept_count + n))
  unique_counts = positions.map(at => draft.unique_pair_count(at))
  positions.sorted_by(at => unique_counts[at - kept_count])
}

fn Search.rehome_all(edit self, edit draft: Draft) -> Bool {
  // The next move leaves this case alone, or it could just undo the last one.
  var last_edited: Size? = none
  for _ in 0..@effort {
    if draft.homeless().is_empty() { break }

    pair = draft.homeless().key_at(@rng.below(draft.homeless().size))
    cheapest = @cheapest_move(draft, pair, last_edited)
    last_edited = cheapest?.at
    move = cheapest else continue
    draft.replace(move.at, move.changed)

    // A pair that's hard to place gets heavier, until others are pushed out in its stead.
    if move.cost >= 0 { draft.add_weight(pair) }
  }

  draft.homeless().is_empty()
}

// Ties are settled at random, so that the search doesn't go round in a circle.
fn Search.cheapest_move(edit self, draft: Draft, pair: Pair, skipped: Size?) -> Move? {
  is_wide = @rng.below(wide_move_odds) == 0
  var best: Move? = none, ties = 0
  for at, case in draft.cases {
    if at == skipped or not (is_wide or has_half(case, pair)) { continue }

    pins = if at < @kept.cases.size { @kept.pins } else { @no_pins }
    changed = @placer.with_pair(case, pins, pair, edit @rng) else continue
    cost = draft.cost_of(at, changed)
    if best is some(move) and cost > move.cost { continue }

    ties = if cost == best?.cost { ties + 1 } else { 1 }
    if @rng.below(ties) == 0 { best = Move { at, changed, cost } }
  }

  best
}

fn has_half(case: [Size], pair: Pair) -> Bool {
  case[pair.first.setting] == pair.first.value or case[pair.second.setting] == pair.second.value
}
