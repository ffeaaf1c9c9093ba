// Keeps forbidden combinations in tables, with one for all those that name the same settings.
//
// It takes thousands of combinations to tie one setting to another. A table is passed around by its
// id, and what a choice leaves of it is only worked out once.
import ./plan { Case, Choice, Combination }
import ./rules { avoids, makes_choice }

pub type TableId = Size

pub data RuleTable {
  combinations: List<Combination>,  // There's at least one.
  settings: List<Size>,
  choices: List<Choice>,  // Each one that some combination has.
}

pub spec fn avoids_all(case: [Size], tables: [RuleTable], ids: [TableId]) -> Bool {
  every id in ids { id < tables.size and avoids(case, tables[id].combinations) }
}

pub spec fn are_in(tables: [RuleTable], ids: [TableId]) -> Bool {
  every id in ids { id < tables.size }
}

// Tables are only ever added, so an id keeps its meaning.
pub spec fn extends(after: [RuleTable], before: [RuleTable]) -> Bool {
  before.size <= after.size
    and every id in 0..before.size { after[id].combinations == before[id].combinations }
}

pub type RuleTables {
  pub readonly all: List<RuleTable> = [],
  ids: Map<List<Combination>, TableId> = Map(),
  rests: Map<(TableId, Choice), TableId?> = Map(),
  joins: Map<(TableId, TableId), TableId> = Map(),
}
  claim every combinations, id in @ids { id < @all.size and @all[id].combinations == combinations }
  claim every key, rest in @rests {
    if rest is some(id) { is_rest(@all, key.0, key.1, id) }
  }
  claim every key, id in @joins { is_join(@all, key.0, key.1, id) }

spec fn is_rest(tables: [RuleTable], id: TableId, choice: Choice, rest: TableId) -> Bool {
  id < tables.size and rest < tables.size and every case: Case {
    if makes_choice(case, choice) and avoids(case, tables[id].combinations) {
      avoids(case, tables[rest].combinations)
    }
  }
}

spec fn is_join(tables: [RuleTable], one: TableId, other: TableId, joined: TableId) -> Bool {
  one < tables.size and other < tables.size and joined < tables.size and every case: Case {
    if avoids(case, tables[one].combinations) and avoids(case, tables[other].combinations) {
      avoids(case, tables[joined].combinations)
    }
  }
}

pub fn RuleTables.new() -> RuleTables { RuleTables {} }

pub fn RuleTables.add(edit self, forbidden: [Combination]) -> List<TableId> {
  claim are_in(@all, result)
  claim every case: Case {
    if avoids(case, forbidden) { avoids_all(case, @all, result) }
  }

  var ids = List<TableId>()
  for alike in by_settings(forbidden) { ids.push(@id_of(alike)) }
  ids
}

fn by_settings(forbidden: [Combination]) -> List<List<Combination>> {
  claim every case: Case {
    if avoids(case, forbidden) {
      every alike in result { avoids(case, alike) }
    }
  }

  var groups = Map<List<Size>, List<Combination>>()
  for combination in forbidden {
    sorted = combination.sorted()
    groups.get_or_insert(settings_of(sorted), []).push(sorted)
  }

  groups.values()
}

// What's left of the combinations that a case could still have, once it makes this choice.
// An empty one is a combination that it has.
pub fn RuleTables.after_choosing(edit self, ids: [TableId], choice: Choice) -> List<TableId> {
  proved require are_in(@all, ids)
  claim extends(@all, old @all) and are_in(@all, result)
  claim every case: Case {
    if makes_choice(case, choice) and avoids_all(case, old @all, ids) {
      avoids_all(case, @all, result)
    }
  }

  var left = Map<List<Size>, TableId>()
  for id in ids {
    rest = @rest_of(id, choice) else continue
    joined = if left.get(@all[rest].settings) is some(alike) { @join(alike, rest) } else { rest }
    left[@all[rest].settings] = joined
  }

  left.values()
}

fn RuleTables.rest_of(edit self, id: TableId, choice: Choice) -> TableId? {
  claim extends(@all, old @all)
  claim if result is some(rest) { is_rest(@all, id, choice, rest) }

  if not @all[id].settings.has(choice.setting) { return id }
  if @rests.get((id, choice)) is some(known) { return known }

  left = without_choice(@all[id].combinations, choice)
  rest: TableId? = if left.is_empty() { none } else { @id_of(left) }
  @rests[(id, choice)] = rest
  rest
}

fn without_choice(combinations: [Combination], choice: Choice) -> List<Combination> {
  claim every case: Case {
    if makes_choice(case, choice) and avoids(case, combinations) { avoids(case, result) }
  }

  var left = List<Combination>()
  for combination in combinations {
    if combination.has(choice) { left.push(combination.filter(each => each != choice)) }
  }

  left
}

fn RuleTables.join(edit self, one: TableId, other: TableId) -> TableId {
  claim extends(@all, old @all) and is_join(@all, one, other, result)

  if @joins.get((one, other)) is some(known) { return known }

  joined = @id_of(@all[one].combinations + @all[other].combinations)
  @joins[(one, other)] = joined
  joined
}

// The same combinations get the same id, however they were reached.
fn RuleTables.id_of(edit self, take combinations: List<Combination>) -> TableId {
  claim extends(@all, old @all) and result < @all.size
  claim every case: Case {
    if avoids(case, old combinations) { avoids(case, @all[result].combinations) }
  }

  combinations.sort()
  combinations.dedup()
  if @ids.get(combinations) is some(known) { return known }

  id = @all.size
  @ids[combinations] = id
  choices = Set.of(combinations.flat_map(combination => combination)).into_list()
  @all.push(RuleTable { settings: settings_of(combinations[0]), choices, combinations })
  id
}

fn settings_of(combination: Combination) -> List<Size> { combination.map(choice => choice.setting) }
