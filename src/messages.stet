// The lines that a run writes to standard error, apart from its errors.
import ./ledger { Ledger }
import ./plan { Case }
import ./promises { is_allowed }
import ./suite { Suite }

// A line for each value that the suite doesn't test.
pub fn about_untested_values(suite: Suite) -> List<Text> {
  proved require suite.plan.settings.size >= 2

  var lines = List<Text>()
  for at, setting in suite.plan.settings {
    for value in untested_values(suite, at) {
      lines.push("No case can have \"{setting.values[value]}\" for \"{setting.name}\".")
    }
  }

  lines
}

fn untested_values(suite: Suite, setting: Size) -> List<Size> {
  proved require suite.plan.settings.size >= 2
  require setting < suite.plan.settings.size
  claim every value in 0..suite.plan.settings[setting].values.size {
    result.has(value) == not any case in suite.listing.cases { case[setting] == value }
  }

  // Nobody is told that a value can't be tested if some allowed case has it.
  claim every case: Case {
    if is_allowed(suite.plan, case) { not result.has(case[setting]) }
  }

  tested = Set.of(suite.listing.cases.map(case => case[setting]))
  var untested = List<Size>()
  for value in 0..suite.plan.settings[setting].values.size {
    if not tested.has(value) { untested.push(value) }
  }

  untested
}

// The lines that tell the testers what has become of their columns and cases.
pub fn about_earlier_suite(ledger: Ledger, suite: Suite) -> List<Text> {
  dropped = ledger.earlier.dropped.map(name => "The column \"{name}\" is dropped.")

  var retired = List<Text>()
  for at, case in ledger.earlier.cases {
    why = why_retired(ledger, at) else continue
    retired.push("Case {case.number} is retired: {why}.")
  }

  kept = ledger.fates.size - retired.size
  added = suite.listing.cases.size - kept
  sizes =
    "Kept {kept.with_commas()}, added {added.with_commas()}, retired {retired.size.with_commas()}."
  dropped + retired + [sizes]
}

fn why_retired(ledger: Ledger, at: Size) -> Text? {
  match ledger.fates[at] {
    :kept(_) => none
    :unknown_value(setting) => {
      value = ledger.earlier.cases[at].values[setting] else panic("a new setting has no value")
      "\"{value}\" isn't a value of \"{ledger.plan.settings[setting].name}\""
    }
    :forbidden => "it's forbidden"
    :not_needed(_) => "other cases test its pairs"
  }
}

pub fn about_copy(name: Str) -> Text { "The earlier suite is in {name}." }

pub fn about_sizes(suite: Suite) -> Text {
  size = suite.listing.cases.size.with_noun("case", "cases")
  "The suite has {size}. The old one had {Set.of(suite.old_cases).size.with_commas()}."
}
