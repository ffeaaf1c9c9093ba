// Numbers all of a plan's pairs from 0, so that what's known of each can be kept in a list.
import ./plan { Choice, Setting }

pub data Pair { first: Choice, second: Choice } where first.setting < second.setting

pub fn Pair.of(one: Choice, other: Choice) -> Pair {
  require one.setting != other.setting

  if one.setting < other.setting {
    Pair { first: one, second: other }
  } else {
    Pair { first: other, second: one }
  }
}

// Each value has a run of numbers, with one for each value of the settings before its own.
pub type PairNumbers {
  values_before: List<Size>,
  pairs_before: List<Size>,
  pub readonly count: Size,
}

pub fn PairNumbers.new(settings: [Setting]) -> PairNumbers {
  var numbers = PairNumbers { values_before: [], pairs_before: [], count: 0 }, value_count = 0
  for setting in settings {
    numbers.values_before.push(value_count)
    numbers.pairs_before.push(numbers.count)
    numbers.count += setting.values.size * value_count
    value_count += setting.values.size
  }

  numbers
}

pub fn PairNumbers.of(self, pair: Pair) -> Int {
  Pair { first, second } = pair
  run_start = @pairs_before[second.setting] + second.value * @values_before[second.setting]
  run_start + @values_before[first.setting] + first.value
}

pub fn pair_in(case: [Size], one: Size, other: Size) -> Pair {
  Pair.of(Choice { setting: one, value: case[one] }, Choice { setting: other, value: case[other] })
}

pub fn each_pair_in(case: [Size], visit: fn(Pair)) {
  for second in 0..case.size {
    for first in 0..second { visit(pair_in(case, first, second)) }
  }
}

// Visits what changes when `before` becomes `after`: each pair that goes, and the one in its place.
pub fn each_changed_pair(before: [Size], after: [Size], visit: fn(Pair, Pair)) {
  for changed in 0..before.size {
    if before[changed] == after[changed] { continue }
    for other in 0..before.size {
      was_visited = other < changed and before[other] != after[other]
      if other == changed or was_visited { continue }
      visit(pair_in(before, changed, other), pair_in(after, changed, other))
    }
  }
}
