// Finds a forbidden combination among some choices, without trying each combination in turn.
//
// A client who ties each country to its currencies has to forbid all of the other currencies, which
// takes thousands of combinations. Here, those that name the same settings take one lookup.
//
// The search asks this for every case that it tries. A tree can't say whether the open settings can
// still be filled in, so dead_ends.stet uses ForbiddenSets instead.
import ./plan { Choice, Combination }

// Each step down the tree is one choice. A combination is kept where its path ends.
pub type ForbiddenTree { ending: Combination? = none, branches: List<Branch> = [] }

// A Map would be over twice as slow. The boxes keep the values that lead nowhere small.
type Branch { setting: Size, by_value: List<Box<ForbiddenTree>?> = [] }

pub fn ForbiddenTree.new() -> ForbiddenTree { ForbiddenTree {} }

// Paths only share their branches if they list the settings in the same order.
pub fn ForbiddenTree.add(edit self, path: [Choice], combination: [Choice]) {
  [Choice { setting, value }, ..] = path else {
    @ending = copy combination
    return
  }

  at = @branches.find_where(branch => branch.setting == setting) else @branches.size
  if at == @branches.size { @branches.push(Branch { setting }) }

  edit by_value = @branches[at].by_value
  by_value.grow_to(value + 1, none)
  var below = by_value[value].take() else Box.of(ForbiddenTree {})
  below.add(path[1..], combination)
  by_value[value] = below
}

// Returns a combination whose whole path has been chosen. A setting with no value is still open.
pub fn ForbiddenTree.find(self, value_of: fn(Size) -> Size?) -> [Choice]? {
  if @ending is some(combination) { return combination }
  for branch in @branches {
    value = value_of(branch.setting) else continue
    some(some(below)) = branch.by_value.get(value) else continue
    if below.find(value_of) is some(found) { return found }
  }

  none
}
