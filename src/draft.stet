// A suite that's being worked on. It counts the cases that test each pair, and so knows which
// pairs an edit has left with none.
import ./pairs { Pair, PairNumbers, each_changed_pair, each_pair_in }
import ./plan { Case, Plan }

pub type Draft {
  // The cases that may be changed. The required ones are counted, but aren't here to be edited.
  pub readonly cases: List<Case>,
  coverage: Coverage,
}

type Coverage {
  numbers: PairNumbers,
  counts: List<Size>,
  weights: List<Size>,
  homeless: Set<Pair> = Set(),
}

fn Coverage.count(self, pair: Pair) -> Size { @counts[@numbers.of(pair)] }

// The pair's weight if exactly this many cases test it, and otherwise 0.
fn Coverage.weight_if(self, pair: Pair, count: Size) -> Int {
  number = @numbers.of(pair)
  @weights[number] * Int(@counts[number] == count)
}

fn Coverage.add(edit self, pair: Pair) {
  edit count = @counts[@numbers.of(pair)]
  if count == 0 { @homeless.swap_remove(pair) }
  count += 1
}

fn Coverage.remove(edit self, pair: Pair) {
  edit count = @counts[@numbers.of(pair)]
  count -= 1
  if count == 0 { @homeless.add(pair) }
}

// The kept cases come first. They may be changed, even if one is the same as a required case.
pub fn Draft.new(plan: Plan, cases: [Case], kept: [Case] = []) -> Draft {
  numbers = PairNumbers.new(plan.settings)
  var coverage = Coverage {
    counts: List.filled(numbers.count, 0),
    weights: List.filled(numbers.count, 1),
    numbers,
  }

  for case in kept + cases { each_pair_in(case, pair => coverage.add(pair)) }

  Draft { cases: kept + cases.filter(case => not plan.required.has(case)), coverage }
}

// The pairs that some case used to test, and that none does now.
pub fn Draft.homeless(self) -> read Set<Pair> { @coverage.homeless }

// How many pairs only this case tests.
pub fn Draft.unique_pair_count(self, at: Size) -> Int {
  var total = 0
  each_pair_in(@cases[at], pair => total += Int(@coverage.count(pair) == 1))
  total
}

// The weight of the pairs that would become homeless if the case became `changed`, less the weight
// of those that would get a home.
pub fn Draft.cost_of(self, at: Size, changed: [Size]) -> Int {
  var cost = 0
  each_changed_pair(@cases[at], changed, (gone, added) => {
    cost += @coverage.weight_if(gone, count: 1) - @coverage.weight_if(added, count: 0)
  })

  cost
}

// Makes a pair costlier to leave homeless.
pub fn Draft.add_weight(edit self, pair: Pair) {
  @coverage.weights[@coverage.numbers.of(pair)] += 1
}

pub fn Draft.remove(edit self, at: Size) {
  each_pair_in(@cases.remove(at), pair => @coverage.remove(pair))
}

pub fn Draft.replace(edit self, at: Size, take changed: Case) {
  each_changed_pair(@cases[at], changed, (gone, added) => {
    @coverage.remove(gone)
    @coverage.add(added)
  })

  @cases[at] = changed
}
