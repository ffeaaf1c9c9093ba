# Fewer pairwise test cases
Makes a small suite of test cases that covers every allowed pair of settings, and a table of where
each pair is tested.

The old Python generator, legacy/old_pairwise.py, still makes the first suite. Its cleanup only
drops exact duplicates. This command replaces that with a search that dissolves whole cases: it
takes one out, and moves the pairs that only it tested into spare positions in the others. Where no
position is spare, a pair pushes another out, which is then moved in turn.

## Running it
Building needs Python 3.11 or later and a C compiler. Keep main.foreign beside the program.

    stet build
    tmp/main examples/portal.json                   # prints both tables
    tmp/main examples/portal.json --out tmp/portal  # saves suite.csv and pairs.csv there
    python3 legacy/old_pairwise.py examples/portal.json  # prints the old suite, to compare

The example goes from 19 cases to 16. Here are some of the rows:

    case  browser  system   language  account  payment
    1     Chrome   Android  Telugu    member   UPI
    2     Chrome   Android  Hindi     member   card

    setting 1  value 1  setting 2  value 2  tested in
    browser    Chrome   system     Android  cases 1, 2
    browser    Safari   system     Windows  none: forbidden

A plan is a JSON file, whose names and values are all strings:

    {
      "settings": {
        "browser": ["Chrome", "Safari"],
        "language": ["English", "Telugu"],
        "account": ["guest", "admin"]
      },
      "forbidden": [{"browser": "Safari", "account": "admin"}],
      "required": [{"browser": "Chrome", "language": "Telugu", "account": "guest"}]
    }

`forbidden` and `required` are optional. A forbidden combination names one or more settings, and
rules out each case that has all of those values. A required case names every setting.

If the rules leave a value in no allowed case, the suite is made without it. Standard error then
begins with a line for each such value, in the plan's order:

    No case can have "Safari" for "browser".

The same plan and options always give the same suite, which isn't always the smallest possible. To
look for a smaller one, raise `--effort` from its 100000 moves for each attempt on a case, or try
another `--seed`.

| Settings × values | Old suite | New suite | Time |
|-|-:|-:|-:|
| 13 × 3 | 30 | 15 | 0.3 s |
| 20 × 10 | 262 | 189 | 3 s |
| 100 × 10, with 200 forbidden combinations | 572 | 305 | 1 min |
| 195 countries, each tied to one of 150 currencies, with 5 browsers and 4 accounts | 975 | 975 | 1 s |
| The same, where half of the countries have two currencies | 1,011 | 1,005 | 20 s |

The exit code is 1 for a mistake in the plan or in a kept suite, 2 for a wrong option or a file that
can't be read or written, and 3 if the old generator fails, breaks the plan's rules or misses an
allowed pair.

## The saved files
Each cell holds its name or value exactly, except that one which a spreadsheet would run or change,
such as `=1+1` or `10.10`, has a `'` before it. **Open the files split at commas,** since another
separator could run part of a value, such as `a;=1+1`, as a formula.

Before `--out` replaces a suite.csv with different bytes, it copies that file as it is then, with
its permissions. The copy goes in the same folder, under the first of the names earlier-1.csv,
earlier-2.csv and so on that's unused, and standard error says `The earlier suite is in
earlier-1.csv.` To go back to its cases, give it to `--keep`. If the copy can't be made, the exit
code is 2, and neither table changes. The program never removes a copy.

## Grouping by one setting
`--group-by SETTING` lets a tester finish with one of its values before starting the next:

    tmp/main examples/portal.json --group-by system

On the example, cases 1 to 4 are then on Windows, 5 to 11 on macOS and 12 to 16 on Android. They're
the same cases as without the option. The groups follow the plan's order of values. Each has its
required cases first, and then the rest, sorted by the plan's order of values. SETTING has to match
a setting's name exactly.

**With `--keep` too, earlier cases keep their numbers,** since testers have logged bugs against
them. The cases are still grouped, but a group's numbers may not be one run. Added cases are
numbered down the page, on from the highest earlier number.

## When the plan changes
`--keep FILE` starts from a suite that `--out` saved, so that the testers' cases keep their numbers
and values. FILE may be the one that `--out` replaces:

    tmp/main examples/portal.json --keep tmp/portal/suite.csv --out tmp/portal

Earlier cases get values for any new settings, and a few cases are added for the pairs that are
left. On the example, one more language adds four cases, and a new two-valued setting adds none. A
case is retired if the plan no longer allows it, or if other cases test its pairs. Standard error
says what changed:

    The column "result" is dropped.
    Case 3 is retired: "Edge" isn't a value of "browser".
    Case 4 is retired: it's forbidden.
    Case 7 is retired: other cases test its pairs.
    Kept 5, added 2, retired 3.
    The suite has 7 cases. The old one had 9.

The last count is the old generator's, for the plan alone. A column that names no setting is
dropped, so once `--out` has replaced FILE, the testers' notes are only in its copy. If some setting
also has no column, FILE is refused. To rename a setting, rename its column too. NOTES.md has the
exact rules.

**Two values that differ only by a `'` can be confused.** Older versions also put a `'` inside some
cells, and saved `admin';--` as `admin';'--`. Their suites can still be kept. But if a setting has
both of those values, that cell is taken for the second. The same goes for two settings' names.

**A retired number can come back.** Added cases are numbered on from the highest number in FILE, and
nothing else is remembered. So a number that an earlier run retired can go to a new case, if it's
above all those in FILE.

## What's proved, checked and tested
**Checked on every run.** If one of these doesn't hold, the program stops before it prints or saves
a suite. It's proved that the check can't be skipped, and lets no bad suite through (src/promises.stet,
src/coverage.stet, src/suite.stet, src/ledger.stet).
- Every pair that the old suite tested is still tested.
- No case has a forbidden combination.
- Every required case is there, unchanged.
- There are no more cases than the old suite has without its duplicates. With `--keep`, the earlier
  cases that the plan still allows are counted with the old suite's.
- Every case gives each setting one of its values.
- Every allowed pair is tested. If the old generator leaves a pair out, the program works out for
  itself that every case with it is forbidden.
- With `--keep`, an earlier case that stays has the same value as before for each setting in FILE.
  If one is retired because other cases test its pairs, they do test them.

**Proved:**
- The plan has just the settings, forbidden combinations and required cases that are in the
  client's file, with none lost, added or changed (src/plan.stet).
- No two settings, and no two values of one setting, have names that look alike.
- The suite's table has each case once, with its number and the names of its values. A suite that's
  made afresh is numbered 1, 2, 3 down the page. A kept one is listed by number, unless it's
  grouped.
- The pair table has one row for each pair, in the plan's order, with the numbers of exactly the
  cases that test it, in rising order (src/tables.stet).
- A row says "none" only if no allowed case has the pair. It then says "none: forbidden" exactly
  when a forbidden combination is that pair, or one of its values alone.
- With `--group-by`, the cases that have one value of that setting are listed together, in the order
  given above (src/grouping.stet). Grouping comes after the search, and adds, drops or changes no
  case.
- With `--keep`, each row that's read from FILE becomes one earlier case, with that row's number and
  values (src/earlier.stet). That case is either retired, or in the suite under its own number. No
  number in FILE goes to another case, even with `--group-by`.
- A case is retired for a value only if the plan lacks that value. It's retired as forbidden only if
  it's forbidden whatever values the new settings take (src/ledger.stet).
- The values that are found to be untested are just those that the suite lacks, and no allowed case
  has one (src/report.stet). Printing a line for each is only tested.
- The bytes that were read from suite.csv are only replaced with others after the step that copies
  them has succeeded (src/main.stet). What that step leaves on the disk is only tested.
- A plan is refused with "every possible case is forbidden" only if that's true.
- Whenever the search runs, it's given the `--effort` and `--seed` that were asked for.

**Only tested:**
- That a valid plan gets a suite, and the program doesn't refuse it or stop at the check.
- That a plan which allows no case is always refused, and that each mistake gets the right message.
- That the old generator is handed the plan correctly. "The old suite" above is whatever it returns.
  That its cases match a plain model's, and that the exit code is 3 if its process dies.
- Which names count as looking alike.
- With `--keep`, reading FILE: that it's split into the right rows and cells, which `'` marks are
  taken off, and which files are refused.
- With `--keep`, that an earlier case which the plan allows is only retired as NOTES.md says, and
  that standard error reports each retired case with its reason. Also which earlier case a required
  one takes, the order and numbers of added cases, that each has a pair of its own, and that an
  unchanged plan gives the same tables.
- With `--group-by`, that a wrong name is refused before the search, and that the search's result
  and standard error are the same as in a run without it.
- How small the suites are, how fast a run is, what the search does with its effort and seed, and
  that required cases come first without `--keep` or `--group-by`.
- Printing the tables, and saving them as CSV with at most a `'` before each cell. The proofs stop
  at the text of each cell, and a spreadsheet may show a value such as `DEC25` as a date (NOTES.md).
- That a replaced suite's copy has its bytes and permissions, is whole even after a crash, and is
  never overwritten. That an edit to suite.csv during a run isn't lost, unless it comes in the very
  instant that the file is replaced.
- That a saved table belongs to the suite beside it, even after a crash or two runs at once, and
  that both files keep their permissions. That two runs which keep and replace one suite take turns,
  and that a case is reported as retired before it leaves the saved suite.
