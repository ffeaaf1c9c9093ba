type Position = Int where 0 <= it <= 1
type Picks = [Position?; 4]  // For each of four settings, a value or none.

fn choices_of(picks: Picks) -> List<Choice> {
  var choices = List<Choice>()
  for setting, pick in picks {
    if pick is some(value) { choices.push(Choice { setting, value }) }
  }

  choices
}

test "the tree finds what trying each combination would" (combinations: List<Picks>, picks: Picks) {
  forbidden = combinations.map(each => choices_of(each))
  var tree = ForbiddenTree.new()
  for combination in forbidden { tree.add(combination, combination) }

  made = choices_of(picks)
  broken = forbidden.filter(combination => combination.all(choice => made.has(choice)))
  match tree.find(setting => picks[setting].map(value => Size(value))) {
    some(found) => expect broken.any(combination => combination == found)
    none => expect broken.is_empty()
  }
}
