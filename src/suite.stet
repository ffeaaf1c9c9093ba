// A suite that keeps every promise. Nothing is proved about the Python or the search, so their
// cases are checked here, and the claims say that no Suite can skip the check.
import ./coverage
import ./dissolve { SearchOptions }
import ./earlier { EarlierSuite }
import ./keeping
import ./ledger { Ledger, has_earlier_first, has_kept_cases, reuses_no_number }
import ./listing { Listing }
import ./plan { Case, Plan, has_distinct_names }
import ./promises

pub type Suite {
  pub readonly plan: Plan,
  pub readonly old_cases: List<Case>,
  pub readonly listing: Listing,

  // How many more cases it may have than the old suite: one for each earlier case that's allowed.
  pub readonly room_to_grow: Size,
}
  claim promises.all_can_run(@plan, @listing.cases)
  claim promises.none_is_forbidden(@plan, @listing.cases)
  claim promises.keeps_required(@plan, @listing.cases)
  claim promises.keeps_pairs(@plan, @old_cases, @listing.cases)
  claim promises.has_not_grown(@old_cases, @room_to_grow, @listing.cases)
  claim promises.tests_allowed_pairs(@plan, @old_cases)
  claim promises.tests_allowed_pairs(@plan, @listing.cases)

// Starts from the old generator's cases, with one of each. Fails if they don't follow the plan.
pub fn Suite.from_old(plan: Plan, old_cases: List<Case>) -> Suite {
  claim if succeeds { result.plan == plan and result.old_cases == old_cases }
  claim if succeeds { result.room_to_grow == 0 and result.listing.fixed_count == 0 }
  claim if succeeds {
    every at, number in result.listing.numbers { number.value() == at + 1 }
  }

  cases = Set.of(old_cases).into_list()
  if promises.find_breach(plan, old_cases, cases) is some(breach) { fail breach }
  if coverage.misses_a_pair(plan, old_cases) { fail promises.Breach.pair_missed }

  Suite { plan, old_cases, listing: Listing.numbered_from_one(cases), room_to_grow: 0 }
}

pub fn Suite.shrink(edit self, options: SearchOptions) {
  claim @plan == old @plan and @old_cases == old @old_cases and @room_to_grow == old @room_to_grow
  claim every at, number in @listing.numbers { number.value() == at + 1 }
  claim @listing.fixed_count == 0 and @listing.order == range_list(0, @listing.cases.size)

  smaller = dissolve.shrink(@plan, @listing.cases, options)
  @replace_listing(Listing.numbered_from_one(smaller), @room_to_grow)
}

// Rebuilds the suite around the earlier cases, and returns what became of each of them.
pub fn Suite.keep(edit self, earlier: EarlierSuite, options: SearchOptions) -> Ledger {
  proved require has_distinct_names(@plan.settings)
  claim @plan == old @plan and @old_cases == old @old_cases
  claim result.plan == @plan and result.earlier == earlier
  claim @room_to_grow == result.allowed_count()
  claim has_kept_cases(result, @listing.numbers, @listing.cases)
  claim reuses_no_number(result, @listing.numbers, @listing.cases)
  claim has_earlier_first(result, @listing.numbers, @listing.fixed_count)
  claim @listing.order == range_list(0, @listing.cases.size)

  var ledger = Ledger.new(@plan, earlier)
  added = keeping.fit_to_plan(edit ledger, @listing.cases, options)
  @replace_listing(ledger.listing_with(added), room_to_grow: ledger.allowed_count())
  ledger
}

// This only rearranges the cases, so they needn't be checked again.
pub fn Suite.group_by(edit self, setting: Size) {
  claim identical(self, Suite { ..old self, listing: @listing })
  claim is_permutation(@listing.cases, old @listing.cases)
  claim @listing.numbers == old @listing.numbers

  @listing.group_by(@plan, setting)
}

fn Suite.replace_listing(edit self, take listing: Listing, room_to_grow: Size) {
  if promises.find_breach(@plan, @old_cases, listing.cases, room_to_grow) is some(breach) {
    panic("the search has a bug: {breach.message}")
  }

  (@listing, @room_to_grow) = (listing, room_to_grow)
}
