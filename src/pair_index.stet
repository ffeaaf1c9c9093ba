// Finds where each pair is tested.
import ./plan { Case }
import ./tables { has_pair, positions_with }

// For two settings, maps each pair of their values to the positions of the cases that test it.
pub fn cases_by_pair(cases: [Case], first: Size, second: Size) -> Map<(Size, Size), List<Size>> {
  require every case in cases { first < case.size and second < case.size }

  // A pair lists just the cases that test it, once each and in order.
  claim every pair: (Size, Size) {
    (result.get(pair) else []) == positions_with(cases, first, pair.0, second, pair.1)
  }

  claim every _, listed in result { listed.size > 0 }

  var index = Map<(Size, Size), List<Size>>()
  for at, case in cases {
    invariant every pair: (Size, Size) {
      (index.get(pair) else []) == range_list(0, at)
        .filter(i => has_pair(cases.get(i) else [], first, pair.0, second, pair.1))
    }

    index.get_or_insert((case[first], case[second]), []).push(at)
  }

  index
}
