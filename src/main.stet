// fewer-cases PLAN [--keep FILE] [--group-by SETTING] [--out FOLDER] [--effort MOVES] [--seed N]
import cli
import file_changes { Snapshot }
import io
import system
import ./copies { LinkToCopy }
import ./dissolve { SearchOptions }
import ./earlier { EarlierSuite, InvalidSuite }
import ./grouping { is_grouped, never_goes_back }
import ./ledger { has_kept_cases, reuses_no_number }
import ./messages
import ./old_generator { GeneratorError }
import ./out_folder { OutFolder }
import ./output
import ./plan { Case, InvalidPlan, Plan }
import ./promises { Breach, is_allowed }
import ./report
import ./suite { Suite }

// Makes a small suite of test cases that covers every allowed pair of settings.
data Options {
  plan: cli.File,          // a JSON file of settings, forbidden combinations and required cases
  keep: cli.File?,         // start from this saved suite.csv, and keep its cases and their numbers
  group_by: Text?,         // list the cases that share a value of this setting together
  out: cli.File?,          // save suite.csv and pairs.csv in this folder, in place of printing them
  effort: Size = 100_000,  // how many moves to try before giving up on a case
  seed: Int = 0,           // another number gives another suite
}

Options is cli.Cli {
  plan as "PLAN",
  keep as "--keep FILE",
  group_by as "--group-by SETTING",
  out as "--out FOLDER",
  effort as "--effort MOVES"
}

data UnknownSetting { name: Text }

// The plan is read from the whole of the file that was named.
claim before Plan.read(source) {
  any cli.read<Options>(_, _, _, _, _) returned options {
    any io.read(path, _) returned contents { path == options.plan.path() and contents == source }
  }
}

// The promises are about a Suite's own plan and old cases, so those have to be the real ones.
claim before Suite.from_old(plan, old_cases) {
  any Plan.read(_) returned read_plan { read_plan == plan }
    and old_generator.generate_cases(plan: plan) returned old_cases
}

// With --keep, the suite is made around the cases in the whole of that file, and isn't renumbered.
claim before EarlierSuite.read(settings, source) {
  any Plan.read(_) returned plan { plan.settings == settings }
    and any cli.read<Options>(_, _, _, _, _) returned options {
      any io.read(path, _) returned contents {
        options.keep is some(file) and path == file.path() and contents == source
      }
    }
}

claim before Suite.keep(_, earlier, _) { EarlierSuite.read(_, _) returned earlier }

claim before Suite.shrink(_, _) {
  any cli.read<Options>(_, _, _, _, _) returned options { options.keep is none }
}

claim before report.suite_table(_) {
  any cli.read<Options>(_, _, _, _, _) returned options {
    options.keep is none or Suite.keep called
  }
}

// Grouped or not, the suite that's shown gives no earlier number to another case.
claim before report.suite_table(shown) {
  every Suite.keep(_, _, _) returned ledger {
    has_kept_cases(ledger, shown.listing.numbers, shown.listing.cases)
      and reuses_no_number(ledger, shown.listing.numbers, shown.listing.cases)
  }
}

// It's grouped by the setting that was named, or else listed by number.
claim before report.suite_table(shown) {
  any cli.read<Options>(_, _, _, _, _) returned options {
    match options.group_by {
      some(name) => any at, setting in shown.plan.settings {
        setting.name == name
          and is_grouped(shown.plan, at, shown.listing.cases, shown.listing.order)
          and never_goes_back(at, shown.listing.cases, shown.listing.order)
      }
      none => shown.listing.order == range_list(0, shown.listing.cases.size)
    }
  }
}

// Without --keep, it's numbered 1, 2, 3 down the page.
claim before report.suite_table(shown) {
  Suite.keep called
    or every line, at in shown.listing.order { shown.listing.numbers[at].value() == line + 1 }
}

// Grouping comes after the search, so it can't change which cases are found.
claim before dissolve.shrink_around(_, _, _, _) { Suite.group_by never called }

// The search gets the effort and the seed that were asked for.
claim before dissolve.shrink_around(_, _, _, search) {
  any cli.read<Options>(_, _, _, _, _) returned options {
    search.effort == options.effort and search.seed == options.seed
  }
}

// A table is only ever changed by a save, which keeps its permissions and any link to it.
claim never uses files except [
  files.read,
  io.make_folders,
  io.lock,
  io.save,
  Snapshot.replace_if_unchanged,
  copies.add,
]

// What suite.csv held is only replaced with something else once it has been copied.
claim before Snapshot.replace_if_unchanged(earlier, _, cases, _) {
  if earlier.bytes is some(held) and held != cases { copies.add(contents: held) returned _ }
}

fn run(options: Options) {
  plan = Plan.read(io.read(options.plan.path()))
  group_by = options.group_by.map(name => find_setting(plan, name))
  out = options.out.map(
    folder => OutFolder.new(folder.path(), is_keeping: options.keep is not none)
  )

  earlier = options.keep.map(file => EarlierSuite.read(plan.settings, io.read(file.path())))
  var suite = Suite.from_old(plan, old_generator.generate_cases(plan))
  refuse_if_empty(suite)

  search = SearchOptions { effort: options.effort, seed: options.seed }
  var about_earlier = List<Text>()
  if earlier is some(saved) {
    ledger = suite.keep(saved, search)
    about_earlier = messages.about_earlier_suite(ledger, suite)
  } else {
    suite.shrink(search)
  }

  if group_by is some(setting) { suite.group_by(setting) }

  lines = messages.about_untested_values(suite) + about_earlier
  if take out is some(folder) {
    // This comes first, since once the kept file is replaced, no later run could report on it.
    output.print_messages(lines)
    output.save(suite, folder)
  } else {
    output.print(suite)
    output.print_messages(lines)
  }

  io.print_error(messages.about_sizes(suite))
}

fn find_setting(plan: Plan, name: Str) -> Size {
  plan.settings.find_where(setting => setting.name == name) else fail UnknownSetting { name }
}

fn refuse_if_empty(suite: Suite) {
  proved require suite.plan.settings.size >= 2
  claim fails == every case: Case { not is_allowed(suite.plan, case) }

  if suite.listing.cases.is_empty() {
    fail InvalidPlan { message: "every possible case is forbidden" }
  }
}

fn report_error(exit_code: u8, message: Str) -> u8 {
  io.report(exit_code, "fewer-cases: {system.unquoted_line(message)}")
}

fn main() -> u8 {
  options = cli.read<Options>("fewer-cases") catch e { return cli.report(e) }
  run(options) catch e {
    return match e {
      InvalidPlan(invalid) => report_error(1, "{options.plan}: {invalid.message}")
      InvalidSuite(invalid) => {
        file = options.keep else panic("only --keep reads a suite")
        report_error(1, "{file}: {invalid.message}")
      }
      UnknownSetting(unknown) => {
        report_error(2, "--group-by: there's no setting \"{unknown.name}\"")
      }
      io.Error(failure) => report_error(2, "{failure}")
      LinkToCopy(linked) => {
        report_error(2, "--out: a table is a link to {linked.name}, which is never overwritten")
      }
      GeneratorError(failure) => report_error(3, "the old generator failed: {failure.message}")
      Breach(breach) => report_error(3, "the old generator's suite is wrong: {breach.message}")
    }
  }

  0
}
