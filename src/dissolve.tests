import ./old_generator { generate_cases }
import ./samples { forbid, plan_of }

const quick = SearchOptions { effort: 2000, seed: 0 }

test "a case's unique pairs move into a spare position" {
  // Each case has a pair of its own, so none can be dropped without a move.
  cases: List<Case> = [[0, 0, 0], [0, 1, 1], [1, 0, 1], [1, 1, 1], [1, 0, 0]]
  expect shrink(plan_of([2, 2, 2]), cases, SearchOptions { ..quick, effort: 0 }).size == 5
  expect shrink(plan_of([2, 2, 2]), cases, quick).size == 4
}

test "a spare position isn't used if that would be forbidden" {
  plan = Plan { ..plan_of([2, 2, 2]), forbidden: [forbid([(0, 0), (1, 0), (2, 0)])] }
  cases: List<Case> = [[0, 0, 1], [0, 1, 0], [1, 0, 0], [0, 1, 1], [1, 0, 1], [1, 1, 0]]
  expect not shrink(plan, cases, quick).has([0, 0, 0])
}

test "required cases come first, once each, even if they add no pair" {
  required: List<Case> = [[1, 1, 1], [0, 0, 0], [1, 1, 0], [1, 0, 1], [0, 1, 1]]
  plan = Plan { ..plan_of([2, 2, 2]), required: required + [[1, 1, 1]] }
  expect shrink(plan, [[0, 0, 1]] + required, quick) == required
}

// These are the smallest sizes in the published tables of covering arrays.
test "the search reaches the best known sizes" {
  (value_count, setting_count, best) = each((3, 4, 9), (2, 10, 6), (4, 5, 16), (3, 7, 12))
  plan = plan_of(List.filled(setting_count, Size(value_count)))
  expect shrink(plan, generate_cases(plan), quick).size == best
}

test "a seed always gives the same suite, and another gives another" {
  plan = plan_of([3, 3, 3, 3, 3])
  cases = generate_cases(plan)
  expect shrink(plan, cases, quick) == shrink(plan, cases, quick)
  expect shrink(plan, cases, quick) != shrink(plan, cases, SearchOptions { ..quick, seed: 1 })
}

test "settings that are tied together move together" {
  // The last seven settings have to match the first seven, so this is 3^7 again.
  var plan = plan_of(List.filled(14, Size(3)))
  for setting in 0..7 {
    for value in 0..3 {
      for other in 0..3 {
        if other != value {
          plan.forbidden.push(forbid([(setting, value), (setting + 7, other)]))
        }
      }
    }
  }

  expect shrink(plan, generate_cases(plan), quick).size == 12
}

test "the two settings with the most pairs left say how few cases there can be" {
  required: List<Case> = [[0, 0, 0], [0, 1, 0]]
  plan = Plan { ..plan_of([4, 2, 3]), forbidden: [forbid([(0, 3), (2, 2)])], required }

  // Of 12 pairs, one is forbidden, and both required cases test the same one.
  expect fewest_besides_required(plan, Kept.nothing(plan), generate_cases(plan)) == 10
}

test "the search stops at the fewest, however much effort is left" {
  plan = plan_of([3, 3, 3, 3])
  endless = SearchOptions { effort: 1 << 48, seed: 0 }
  expect shrink(plan, generate_cases(plan), endless).size == 9
}

test "kept cases take in pairs where they aren't pinned" {
  plan = plan_of([2, 2, 2])
  kept = Kept { cases: [[0, 0, 0], [0, 1, 0], [1, 0, 0], [1, 1, 0]], pins: [true, true, false] }
  cases = shrink_around(plan, kept, generate_cases(plan), quick)
  expect cases == [[0, 0, 0], [0, 1, 1], [1, 0, 1], [1, 1, 0]]
    or cases == [[0, 0, 1], [0, 1, 0], [1, 0, 0], [1, 1, 1]]
}

test "kept cases stay, even if they add no pair, and the search knows when to stop" {
  plan = plan_of([2, 2])
  kept = Kept { cases: [[1, 1], [0, 0], [1, 1], [0, 1]], pins: [true, true] }
  endless = SearchOptions { effort: 1 << 48, seed: 0 }
  expect shrink_around(plan, kept, generate_cases(plan), endless) == kept.cases + [[1, 0]]
}
