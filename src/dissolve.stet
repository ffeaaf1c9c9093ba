// The search. It takes a case out, and moves the pairs that only it tested into other cases.
//
// A pair goes where it pushes out the least. In a spare position that's nothing, and otherwise what
// it pushed out is moved in turn. If some pair never finds a home, the attempt is dropped.
import random { Rng }
import ./draft { Draft }
import ./pairs { Pair }
import ./placing { Placer }
import ./plan { Case, Plan }

pub data SearchOptions {
  effort: Size,  // How many moves may be spent on one attempt to dissolve a case.
  seed: Int,
}

// The search ends when this many different cases in a row have refused to dissolve.
const attempts = 3

// Most moves only look at cases that have half of the pair already, which is much faster
// and does as well. One move in this many looks at them all.
const wide_move_odds = 10

// Returns the required cases, and then what's left of the others.
pub fn shrink(plan: Plan, cases: [Case], options: SearchOptions) -> List<Case> {
  var draft = Draft.new(plan, cases)
  var search = Search {
    placer: Placer.new(plan),
    effort: options.effort,
    rng: random.new(options.seed),
  }

  fewest = fewest_besides_required(plan, cases)
  while draft.cases.size > fewest { draft = search.dissolve_one(draft) else break }

  Set.of(plan.required).into_list() + draft.cases
}

// A case tests just one pair of any two settings. So each of their pairs that no required case
// tests needs a case to itself, and searching for fewer would be a waste of time.
fn fewest_besides_required(plan: Plan, cases: [Case]) -> Int {
  var fewest = 0
  for second in 0..plan.settings.size {
    for first in 0..second {
      var pairs = Set.of(cases.map(case => (case[first], case[second])))
      for case in plan.required { pairs.swap_remove((case[first], case[second])) }
      fewest = max(fewest, pairs.size)
    }
  }

  fewest
}

type Search { placer: Placer, effort: Size, rng: Rng }

// The case at `at` becomes `changed`.
type Move { at: Size, changed: Case, cost: Int }

fn Search.dissolve_one(edit self, draft: Draft) -> Draft? {
  for at in easiest_first(draft).first_items(attempts) {
    var attempt = copy draft  // A failed attempt has to leave the draft as it was.
    attempt.remove(at)
    if @rehome_all(edit attempt) { return attempt }
  }

  none
}

// The positions of the cases, starting with the one that has the fewest pairs to move.
fn easiest_first(draft: Draft) -> List<Size> {
  unique_counts = List.filled_by(draft.cases.size, at => draft.unique_pair_count(at))
  List.filled_by(draft.cases.size, at => Size(at)).sorted_by(at => unique_counts[at])
}

fn Search.rehome_all(edit self, edit draft: Draft) -> Bool {
  // The next move leaves this case alone, or it could just undo the last one.
  var last_edited: Size? = none
  for _ in 0..@effort {
    if draft.homeless().is_empty() { break }

    pair = draft.homeless().key_at(@rng.below(draft.homeless().size))
    cheapest = @cheapest_move(draft, pair, last_edited)
    last_edited = cheapest?.at
    move = cheapest else continue
    draft.replace(move.at, move.changed)

    // A pair that's hard to place gets heavier, until others are pushed out in its stead.
    if move.cost >= 0 { draft.add_weight(pair) }
  }

  draft.homeless().is_empty()
}

// Ties are settled at random, so that the search doesn't go round in a circle.
fn Search.cheapest_move(edit self, draft: Draft, pair: Pair, skipped: Size?) -> Move? {
  is_wide = @rng.below(wide_move_odds) == 0
  var best: Move? = none, ties = 0
  for at, case in draft.cases {
    if at == skipped or not (is_wide or has_half(case, pair)) { continue }

    changed = @placer.with_pair(case, pair, edit @rng) else continue
    cost = draft.cost_of(at, changed)
    if best is some(move) and cost > move.cost { continue }

    ties = if cost == best?.cost { ties + 1 } else { 1 }
    if @rng.below(ties) == 0 { best = Move { at, changed, cost } }
  }

  best
}

fn has_half(case: [Size], pair: Pair) -> Bool {
  case[pair.first.setting] == pair.first.value or case[pair.second.setting] == pair.second.value
}
