import ./old_generator { generate_cases }
import ./samples { every_case, forbid, plan_of }

fn untested_rows(forbidden: List<Combination>) -> List<Text> {
  plan = Plan { ..plan_of([2, 2, 2]), forbidden }
  rows = pair_table(Suite.from_old(plan, generate_cases(plan)))
  rows.filter(row => row[4].starts_with("none")).map(row => row.join(" "))
}

test "a pair that isn't tested says why" {
  // No combination names s0=v0 with s1=v0, but together they leave s2 no value.
  expect untested_rows([forbid([(0, 0), (2, 0)]), forbid([(2, 1), (1, 0)])]) == [
    "s0 v0 s1 v0 none: every case with it is forbidden",
    "s0 v0 s2 v0 none: forbidden",
    "s1 v0 s2 v1 none: forbidden",
  ]
}

test "a value that's forbidden by itself forbids each pair that has it" {
  expect untested_rows([forbid([(1, 0)])]) == [
    "s0 v0 s1 v0 none: forbidden",
    "s0 v1 s1 v0 none: forbidden",
    "s1 v0 s2 v0 none: forbidden",
    "s1 v0 s2 v1 none: forbidden",
  ]
}

test "a combination of three doesn't forbid a pair outright" {
  expect untested_rows([forbid([(0, 0), (1, 0), (2, 0)]), forbid([(0, 0), (1, 0), (2, 1)])])
    == ["s0 v0 s1 v0 none: every case with it is forbidden"]
}

type Position = Int where 0 <= it <= 2

test "the pair table agrees with the suite's table, read by name" (picks: List<[Position; 3]>) {
  // Every other case is forbidden, so that these miss no allowed pair.
  picked: List<Case> = picks.map(pick => [pick[0], pick[1], pick[2]])
  forbidden = every_case([3, 3, 3])
    .filter(case => not picked.has(case))
    .map(case => forbid([(0, case[0]), (1, case[1]), (2, case[2])]))
  suite = Suite.from_old(Plan { ..plan_of([3, 3, 3]), forbidden }, picked)

  cases = suite_table(suite)
  pairs = pair_table(suite)[1..]
  expect pairs.size == 27 and Set.of(pairs.map(row => row[..4].join(" "))).size == 27
  for row in pairs {
    one = cases[0].find(row[0]) else panic("that's a heading")
    other = cases[0].find(row[2]) else panic("that's a heading")
    found = cases[1..].filter(case => case[one] == row[1] and case[other] == row[3])
    expect one < other
    if found.is_empty() {
      expect row[4] == "none: every case with it is forbidden"
    } else {
      word = if found.size == 1 { "case " } else { "cases " }
      expect row[4] == word + found.map(case => case[0]).join(", ")
    }
  }
}
