import ./pairs { pair_in }
import ./samples { forbid, plan_of }

fn placed(forbidden: List<Combination>, seed: Int, pinned: Size? = none) -> Case? {
  var rng = random.new(seed)
  placer = Placer.new(Plan { ..plan_of([2, 2, 3, 2]), forbidden })
  pins = List.filled_by(4, setting => setting == pinned)
  placer.with_pair([0, 0, 0, 0], pins, pair_in([1, 1], 0, 1), edit rng)
}

test "with no rule in the way, only the pair changes" { expect placed([], 0) == [1, 1, 0, 0] }

test "settings that depend on the pair follow it, down a chain of rules" (seed: Int) {
  chain = [forbid([(0, 1), (2, 0)]), forbid([(1, 1), (2, 1)]), forbid([(2, 2), (3, 0)])]
  expect placed(copy chain, seed) == [1, 1, 2, 1]
}

test "a pair that no allowed case has isn't placed" (seed: Int) {
  expect placed([forbid([(0, 1), (1, 1)])], seed) is none
  expect placed([forbid([(0, 1), (3, 0)]), forbid([(1, 1), (3, 1)])], seed) is none
}

test "a pinned setting keeps its value" (seed: Int) {
  expect placed([], seed, pinned: 1) is none
  expect placed([forbid([(0, 1), (3, 0)])], seed, pinned: 3) is none

  // Value 1 of setting 2 would need the pinned setting to follow.
  expect placed([forbid([(0, 1), (2, 0)]), forbid([(2, 1), (3, 0)])], seed, pinned: 3)
    == [1, 1, 2, 0]
}
