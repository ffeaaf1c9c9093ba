import ./samples { plan_of }

type ValueCount = Int where 1 <= it <= 4

test "every pair has its own number, and none is skipped" (counts: [ValueCount; 4]) {
  numbers = PairNumbers.new(plan_of([counts[0], counts[1], counts[2], counts[3]]).settings)
  var choices = List<Choice>(), found = List<Int>()
  for setting, count in counts {
    for value in 0..count { choices.push(Choice { setting, value }) }
  }

  for first in choices {
    for second in choices {
      if first.setting < second.setting { found.push(numbers.of(Pair { first, second })) }
    }
  }

  expect found.sorted() == List.filled_by(numbers.count, number => number)
}

test "a pair of two changed settings is visited once" {
  var changes = List<(Pair, Pair)>()
  each_changed_pair([0, 0, 0], [1, 0, 1], (gone, added) => changes.push((gone, added)))
  expect changes.size == 3
  expect changes.has((pair_in([0, 0, 0], 0, 2), pair_in([1, 0, 1], 0, 2)))
}
