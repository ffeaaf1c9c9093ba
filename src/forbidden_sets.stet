// Keeps forbidden combinations in sets, with one for all those that name the same settings.
//
// It takes thousands of combinations to tie one setting to another. A set is passed around by its
// id, and what a choice leaves of it is only worked out once.
//
// These are for dead_ends.stet, which has to know what's still forbidden after some choices, and
// whose answers are proved. The search only asks if the choices have a whole combination, so it
// uses a ForbiddenTree, which looks that up without building anything.
import ./plan { Case, Choice, Combination }
import ./promises { avoids, makes_choice }

pub type SetId = Size

pub data ForbiddenSet {
  combinations: List<Combination>,  // There's at least one.
  settings: List<Size>,
  choices: List<Choice>,  // Each one that some combination has.
}

// Whether a combination has had all of its choices made, since each is taken off as it's made. A
// set's combinations all name the same settings, so if one is empty, the first is.
pub fn ForbiddenSet.is_fully_chosen(self) -> Bool { @combinations[0].is_empty() }

pub spec fn avoids_all(case: [Size], sets: [ForbiddenSet], ids: [SetId]) -> Bool {
  every id in ids { id < sets.size and avoids(case, sets[id].combinations) }
}

pub spec fn are_in(sets: [ForbiddenSet], ids: [SetId]) -> Bool {
  every id in ids { id < sets.size }
}

// Tables are only ever added, so an id keeps its meaning.
pub spec fn extends(after: [ForbiddenSet], before: [ForbiddenSet]) -> Bool {
  before.size <= after.size
    and every id in 0..before.size { after[id].combinations == before[id].combinations }
}

pub type ForbiddenSets {
  pub readonly all: List<ForbiddenSet> = [],
  ids: Map<List<Combination>, SetId> = Map(),
  rests: Map<(SetId, Choice), SetId?> = Map(),
  joins: Map<(SetId, SetId), SetId> = Map(),
}
  claim every combinations, id in @ids { id < @all.size and @all[id].combinations == combinations }
  claim every key, rest in @rests {
    if rest is some(id) { is_rest(@all, key.0, key.1, id) }
  }
  claim every key, id in @joins { is_join(@all, key.0, key.1, id) }

spec fn is_rest(sets: [ForbiddenSet], id: SetId, choice: Choice, rest: SetId) -> Bool {
  id < sets.size and rest < sets.size and every case: Case {
    if makes_choice(case, choice) and avoids(case, sets[id].combinations) {
      avoids(case, sets[rest].combinations)
    }
  }
}

spec fn is_join(sets: [ForbiddenSet], one: SetId, other: SetId, joined: SetId) -> Bool {
  one < sets.size and other < sets.size and joined < sets.size and every case: Case {
    if avoids(case, sets[one].combinations) and avoids(case, sets[other].combinations) {
      avoids(case, sets[joined].combinations)
    }
  }
}

pub fn ForbiddenSets.new() -> ForbiddenSets { ForbiddenSets {} }

pub fn ForbiddenSets.add(edit self, forbidden: [Combination]) -> List<SetId> {
  claim are_in(@all, result)
  claim every case: Case {
    if avoids(case, forbidden) { avoids_all(case, @all, result) }
  }

  var ids = List<SetId>()
  for alike in by_settings(forbidden) { ids.push(@id_of(alike)) }
  ids
}

fn by_settings(forbidden: [Combination]) -> List<List<Combination>> {
  claim every case: Case {
    if avoids(case, forbidden) {
      every alike in result { avoids(case, alike) }
    }
  }

  var groups = Map<List<Size>, List<Combination>>()
  for combination in forbidden {
    sorted = combination.sorted()
    groups.get_or_insert(settings_of(sorted), []).push(sorted)
  }

  groups.values()
}

// What's left of the combinations that a case could still have, once it makes this choice.
// An empty one is a combination that it has.
pub fn ForbiddenSets.after_choosing(edit self, ids: [SetId], choice: Choice) -> List<SetId> {
  proved require are_in(@all, ids)
  claim extends(@all, old @all) and are_in(@all, result)
  claim every case: Case {
    if makes_choice(case, choice) and avoids_all(case, old @all, ids) {
      avoids_all(case, @all, result)
    }
  }

  var left = Map<List<Size>, SetId>()
  for id in ids {
    rest = @rest_of(id, choice) else continue
    joined = if left.get(@all[rest].settings) is some(alike) { @join(alike, rest) } else { rest }
    left[@all[rest].settings] = joined
  }

  left.values()
}

fn ForbiddenSets.rest_of(edit self, id: SetId, choice: Choice) -> SetId? {
  claim extends(@all, old @all)
  claim if result is some(rest) { is_rest(@all, id, choice, rest) }

  if not @all[id].settings.has(choice.setting) { return id }
  if @rests.get((id, choice)) is some(known) { return known }

  left = without_choice(@all[id].combinations, choice)
  rest: SetId? = if left.is_empty() { none } else { @id_of(left) }
  @rests[(id, choice)] = rest
  rest
}

fn without_choice(combinations: [Combination], choice: Choice) -> List<Combination> {
  claim every case: Case {
    if makes_choice(case, choice) and avoids(case, combinations) { avoids(case, result) }
  }

  var left = List<Combination>()
  for combination in combinations {
    if combination.has(choice) { left.push(combination.filter(each => each != choice)) }
  }

  left
}

fn ForbiddenSets.join(edit self, one: SetId, other: SetId) -> SetId {
  claim extends(@all, old @all) and is_join(@all, one, other, result)

  if @joins.get((one, other)) is some(known) { return known }

  joined = @id_of(@all[one].combinations + @all[other].combinations)
  @joins[(one, other)] = joined
  joined
}

// The same combinations get the same id, however they were reached.
fn ForbiddenSets.id_of(edit self, take combinations: List<Combination>) -> SetId {
  claim extends(@all, old @all) and result < @all.size
  claim every case: Case {
    if avoids(case, old combinations) { avoids(case, @all[result].combinations) }
  }

  combinations.sort()
  combinations.dedup()
  if @ids.get(combinations) is some(known) { return known }

  id = @all.size
  @ids[combinations] = id
  choices = Set.of(combinations.flat_map(combination => combination)).into_list()
  @all.push(ForbiddenSet { settings: settings_of(combinations[0]), choices, combinations })
  id
}

fn settings_of(combination: Combination) -> List<Size> { combination.map(choice => choice.setting) }
