// A suite's cases as the testers see them: each under its number, and in its place on the page.
import ./case_number { CaseNumber, are_rising, numbers_after }
import ./grouping { is_grouped, never_goes_back }
import ./plan { Case, Plan }

pub type Listing {
  pub readonly cases: List<Case>,
  pub readonly numbers: List<CaseNumber>,  // One for each of the cases.
  pub readonly order: List<Size>,  // The positions of the cases, as they're listed down the page.

  // This many cases, at the start, got their numbers in an earlier run. Testers have logged bugs
  // against those numbers, so they stay with their cases.
  pub readonly fixed_count: Size,
}
  claim @numbers.size == @cases.size and are_rising(@numbers)
  claim is_permutation(@order, range_list(0, @cases.size))
  claim @fixed_count <= @cases.size

// Lists the cases by their numbers.
pub fn Listing.new(
  take cases: List<Case>,
  take numbers: List<CaseNumber>,
  fixed_count: Size,
) -> Listing {
  proved require numbers.size == cases.size and are_rising(numbers) and fixed_count <= cases.size
  claim result.cases == old cases and result.numbers == old numbers
  claim result.fixed_count == fixed_count and result.order == range_list(0, result.cases.size)

  Listing { order: grouping.all_positions(cases), cases, numbers, fixed_count }
}

pub fn Listing.numbered_from_one(take cases: List<Case>) -> Listing {
  claim result.cases == old cases
  claim every at, number in result.numbers { number.value() == at + 1 }
  claim result.fixed_count == 0 and result.order == range_list(0, result.cases.size)

  numbers = numbers_after(CaseNumber.zero(), cases.size)
  Listing.new(cases, numbers, fixed_count: 0)
}

// Lists the cases by their values of one setting. The numbers that aren't fixed are dealt out
// again, down the page.
pub fn Listing.group_by(edit self, plan: Plan, setting: Size) {
  claim @numbers == old @numbers and @fixed_count == old @fixed_count
  claim is_permutation(@cases, old @cases)
  claim every at, case in old @cases {
    if at < @fixed_count { @cases.get(at) == case }
  }

  claim is_grouped(plan, setting, @cases, @order) and never_goes_back(setting, @cases, @order)
  claim if @fixed_count == 0 { @order == range_list(0, @cases.size) }

  grouped = grouping.order(plan, setting, @cases)
  var cases = copy @cases[..@fixed_count], order = List<Size>()
  for line, at in grouped {
    invariant order.size == line and cases.size >= @fixed_count
    invariant every done, place in order { cases.get(place) == @cases[grouped[done]] }
    invariant cases
      == @cases[..@fixed_count]
        + grouped[..line].filter(each => each >= @fixed_count).map(each => @cases[each])
    invariant is_permutation(
      order,
      grouped[..line].filter(each => each < @fixed_count) + range_list(@fixed_count, cases.size),
    )
    invariant if @fixed_count == 0 { order == range_list(0, line) and cases.size == line }

    if at < @fixed_count {
      order.push(at)
    } else {
      order.push(cases.size)  // That's the position of the next number that's free.
      cases.push(@cases[at])
    }
  }

  proof nothing_is_lost(@cases, grouped, @fixed_count)
  prove is_permutation(cases, @cases)
  prove cases.size == @cases.size
  prove is_permutation(order, range_list(0, @cases.size))
  (@cases, @order) = (cases, order)
}

// `grouped` has each position once, so the fixed cases and the others are each there once.
proof fn nothing_is_lost(cases: [Case], grouped: [Size], fixed_count: Size) {
  require is_permutation(grouped, range_list(0, cases.size)) and fixed_count <= cases.size
  claim is_permutation(
    cases[..fixed_count] + grouped.filter(at => at >= fixed_count).map(at => cases[at]),
    cases,
  )
  claim is_permutation(
    grouped.filter(at => at < fixed_count) + range_list(fixed_count, cases.size),
    range_list(0, cases.size),
  )

  others = range_list(fixed_count, cases.size)
  range_splits_at(fixed_count, cases.size)
  permutation_filter(grouped, range_list(0, cases.size), at => at < fixed_count)   // The fixed.
  permutation_filter(grouped, range_list(0, cases.size), at => at >= fixed_count)  // The others.
  permutation_map(grouped.filter(at => at >= fixed_count), others, at => cases[at])
  prove range_list(0, cases.size) == range_list(0, fixed_count) + others
  prove cases == cases[..fixed_count] + others.map(at => cases[at])
}

proof fn range_splits_at(middle: Int, end: Int) {
  require middle >= 0
  decreases end
  claim range_list(0, end).filter(each => each < middle) == range_list(0, min(middle, end))
  claim range_list(0, end).filter(each => each >= middle) == range_list(middle, end)

  if end > 0 { range_splits_at(middle, end - 1) }
}
