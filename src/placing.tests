import ./pairs { pair_in }
import ./promises { is_forbidden }
import ./samples { every_case, forbid, plan_of }

fn placed(forbidden: List<Combination>, seed: Int, pinned: Size? = none) -> Case? {
  var rng = random.new(seed)
  var placer = Placer.new(Plan { ..plan_of([2, 2, 3, 2]), forbidden })
  pins = List.filled_by(4, setting => setting == pinned)
  placer.with_pair([0, 0, 0, 0], pins, pair_in([1, 1], 0, 1), edit rng)
}

test "with nothing forbidden, only the pair changes" { expect placed([], 0) == [1, 1, 0, 0] }

test "settings that depend on the pair follow it, down a chain of combinations" (seed: Int) {
  chain = [forbid([(0, 1), (2, 0)]), forbid([(1, 1), (2, 1)]), forbid([(2, 2), (3, 0)])]
  expect placed(copy chain, seed) == [1, 1, 2, 1]
}

test "a pair that no allowed case has isn't placed" (seed: Int) {
  expect placed([forbid([(0, 1), (1, 1)])], seed) is none
  expect placed([forbid([(0, 1), (3, 0)]), forbid([(1, 1), (3, 1)])], seed) is none
}

test "a pinned setting keeps its value" (seed: Int) {
  expect placed([], seed, pinned: 1) is none
  expect placed([forbid([(0, 1), (3, 0)])], seed, pinned: 3) is none

  // Value 1 of setting 2 would need the pinned setting to follow.
  expect placed([forbid([(0, 1), (2, 0)]), forbid([(2, 1), (3, 0)])], seed, pinned: 3)
    == [1, 1, 2, 0]
}

test "what was placed before makes no difference" (seed: Int) {
  var rng = random.new(seed), plan = plan_of([3, 3, 3, 3])
  for _ in 0..8 {
    one = rng.below(3)
    other = one + 1 + rng.below(3 - one)
    plan.forbidden.push(forbid([(one, rng.below(3)), (other, rng.below(3))]))
  }

  allowed = every_case([3, 3, 3, 3]).filter(case => not is_forbidden(plan, case))
  var used = Placer.new(plan)
  for source in allowed {
    pair = pair_in(source, rng.below(2), 2 + rng.below(2))
    for at, case in allowed {
      pins = List.filled_by(4, _ => rng.below(5) == 0)
      var fresh = Placer.new(plan), one_rng = random.new(at), other_rng = random.new(at)
      expect used.with_pair(case, pins, pair, edit one_rng)
        == fresh.with_pair(case, pins, pair, edit other_rng)
    }
  }
}
