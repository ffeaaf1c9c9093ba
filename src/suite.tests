import ./old_generator
import ./samples { every_case, forbid, plan_of }

test "duplicates are dropped, and the order is kept" {
  plan = Plan { ..plan_of([2, 2]), forbidden: [forbid([(1, 0)])] }
  expect Suite.from_old(plan, [[1, 1], [0, 1], [1, 1]]).listing.cases == [[1, 1], [0, 1]]
}

test "old cases that don't follow the plan are refused" {
  plan = Plan { ..plan_of([2, 2]), forbidden: [forbid([(0, 1), (1, 0)])], required: [[0, 1]] }
  expect Suite.from_old(plan, [[0, 1], [0]]) fails :not_runnable
  expect Suite.from_old(plan, [[0, 1], [1, 0]]) fails :forbidden
  expect Suite.from_old(plan, [[0, 0]]) fails :required_missing
  expect Suite.from_old(plan, [[0, 1], [0, 0]]) fails :pair_missed
}

test "added cases are numbered on from the highest earlier one, even if that's retired" {
  plan = plan_of([2, 2])
  var suite = Suite.from_old(plan, old_generator.generate_cases(plan))
  earlier = EarlierSuite.read(plan.settings, "case,s0,s1\n20,gone,v0\n10,v0,v0\n9,v1,v1")
  _ = suite.keep(earlier, SearchOptions { effort: 0, seed: 0 })
  expect suite.listing.numbers.map(number => number.decimal()) == ["9", "10", "21", "22"]
  expect suite.listing.cases == [[1, 1], [0, 0], [0, 1], [1, 0]]
}

fn Suite.listed(self) -> List<Text> {
  @listing.order.map(at => "{@listing.numbers[at]}: {@listing.cases[at]}")
}

test "a grouped suite is numbered down the page" {
  plan = plan_of([2, 2])
  var suite = Suite.from_old(plan, every_case([2, 2]))
  suite.group_by(1)
  expect suite.listed() == ["1: [0, 0]", "2: [1, 0]", "3: [0, 1]", "4: [1, 1]"]
}

test "grouping leaves earlier cases their numbers, and numbers the added ones down the page" {
  plan = plan_of([2, 2])
  var suite = Suite.from_old(plan, every_case([2, 2]))
  earlier = EarlierSuite.read(plan.settings, "case,s0,s1\n10,v0,v0\n9,v1,v1")
  _ = suite.keep(earlier, SearchOptions { effort: 0, seed: 0 })
  suite.group_by(1)
  expect suite.listed() == ["10: [0, 0]", "11: [1, 0]", "12: [0, 1]", "9: [1, 1]"]
}

type Position = Int where 0 <= it <= 2
type Picks = [Position?; 4]  // For each of four settings, a value or none.

// Spells out each pair, in a way that shares nothing with the check or the search.
fn spelled_pairs(cases: [Case]) -> Set<Text> {
  var pairs = Set<Text>()
  for case in cases {
    for first, x in case {
      for second, y in case { pairs.add("{first}={x} {second}={y}") }
    }
  }

  pairs
}

test "the old generator and the search agree with a list of every case" (
  last_values: [Position; 4],
  combinations: List<Picks>,
  wanted: List<u8>,
  effort: u8,
  seed: Int,
) {
  counts: List<Size> = last_values.map(last => last + 1)
  var plan = plan_of(counts), allowed = every_case(counts)
  for picks in combinations {
    var choices = List<(Size, Size)>()
    for setting, pick in picks {
      if pick is some(value) { choices.push((setting, value % counts[setting])) }
    }

    if choices.is_empty() { continue }  // Plan.read refuses an empty combination.
    plan.forbidden.push(forbid(choices))
    allowed.retain(case => choices.any(((setting, value)) => case[setting] != value))
  }

  if not allowed.is_empty() {
    plan.required = wanted.map(n => allowed[Int(n) % allowed.size])
  }

  var suite = Suite.from_old(plan, old_generator.generate_cases(plan))
  old_size = suite.listing.cases.size
  suite.shrink(SearchOptions { effort: Int(effort), seed })
  expect spelled_pairs(suite.listing.cases) == spelled_pairs(allowed)
  expect suite.listing.cases.all(case => allowed.has(case))
  expect plan.required.all(case => suite.listing.cases.count(each => each == case) == 1)
  expect suite.listing.cases.size <= old_size
}
