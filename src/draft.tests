import ./pairs { pair_in }
import ./samples { plan_of }

type Bit = Int where 0 <= it <= 1
type Edit = remove(u8) | replace(u8, [Bit; 3])

fn pairs_of(cases: [Case]) -> Set<Pair> {
  Set.of(cases.flat_map(case => [pair_in(case, 0, 1), pair_in(case, 0, 2), pair_in(case, 1, 2)]))
}

test "the homeless pairs are those that were tested, and no longer are" (edits: List<Edit>) {
  required: List<Case> = [[0, 0, 0]]
  cases: List<Case> = [[0, 0, 0], [0, 1, 1], [1, 0, 1], [1, 1, 0], [1, 1, 1]]
  var draft = Draft.new(Plan { ..plan_of([2, 2, 2]), required }, cases)
  for step in edits {
    if draft.cases.is_empty() { break }
    match step {
      :remove(at) => draft.remove(Int(at) % draft.cases.size)
      :replace(at, bits) => draft.replace(Int(at) % draft.cases.size, [bits[0], bits[1], bits[2]])
    }

    expect draft.homeless() == pairs_of(cases).difference(pairs_of(required + draft.cases))
  }
}

test "a change costs the weight that it pushes out, less what it takes in" {
  var draft = Draft.new(plan_of([2, 2, 2]), [[0, 0, 0], [0, 1, 1], [1, 0, 1], [0, 0, 1]])
  expect draft.unique_pair_count(0) == 2 and draft.unique_pair_count(3) == 0
  expect draft.cost_of(3, [0, 1, 1]) == 0  // Its middle position is spare.
  expect draft.cost_of(0, [0, 0, 1]) == 2

  draft.remove(0)
  draft.add_weight(pair_in([0, 0, 0], 1, 2))
  expect draft.cost_of(2, [0, 0, 0]) == -3
}
