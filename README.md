# Fewer pairwise test cases
Testers who run each combination of browser, language and account type by hand pay for every extra
case. This command makes them a small suite in which every allowed pair of values is still tested,
and a table that says where each pair is tested. When the plan changes, it can keep the cases that
they already have.

## Making a suite
You describe what's to be tested in a *plan*, which is a JSON file whose names and values are all
strings. This one is examples/portal.json:

    {
      "settings": {
        "browser": ["Chrome", "Firefox", "Safari", "Edge"],
        "system": ["Windows", "macOS", "Android"],
        "language": ["English", "Telugu", "Hindi", "Urdu"],
        "account": ["guest", "member", "admin"],
        "payment": ["none", "UPI", "card"]
      },
      "forbidden": [
        {"browser": "Safari", "system": "Windows"},
        {"browser": "Safari", "system": "Android"},
        {"account": "guest", "payment": "card"},
        {"account": "admin", "system": "Android", "language": "Urdu"}
      ],
      "required": [
        {"browser": "Chrome", "system": "Android", "language": "Telugu", "account": "member", "payment": "UPI"}
      ]
    }

`forbidden` and `required` are optional. A forbidden combination names one or more settings, and
rules out each case that has all of those values. A required case names every setting. A pair is
*allowed* if some case that isn't forbidden has it.

Build the program, and run it on that plan. Building needs Python 3.11 or later and a C compiler. If
you move the program, keep main.foreign beside it.

    stet build
    tmp/main examples/portal.json

It prints the suite, and then a row for every pair. Only the first few of those are shown here:

    case  browser  system   language  account  payment
    1     Chrome   Android  Telugu    member   UPI
    2     Chrome   Android  Hindi     member   card
    3     Firefox  macOS    Hindi     admin    none
    4     Firefox  Android  English   admin    UPI
    5     Safari   macOS    Urdu      member   none
    6     Edge     Windows  Hindi     admin    UPI
    7     Chrome   macOS    Urdu      admin    card
    8     Firefox  Windows  Urdu      guest    none
    9     Edge     Android  Urdu      guest    UPI
    10    Safari   macOS    Hindi     guest    none
    11    Edge     macOS    English   member   card
    12    Edge     Android  Telugu    guest    none
    13    Safari   macOS    Telugu    admin    UPI
    14    Safari   macOS    English   admin    card
    15    Firefox  Windows  Telugu    member   card
    16    Chrome   Windows  English   guest    none

    setting 1  value 1  setting 2  value 2  tested in
    browser    Chrome   system     Windows  case 16
    browser    Chrome   system     macOS    case 7
    browser    Chrome   system     Android  cases 1, 2
    browser    Firefox  system     Windows  cases 8, 15
    browser    Firefox  system     macOS    case 3
    browser    Firefox  system     Android  case 4
    browser    Safari   system     Windows  none: forbidden

Standard error says `The suite has 16 cases. The old one had 19.`

**The "old" suite isn't an "earlier" one.** The *old* suite is the one that the old Python
generator, legacy/old_pairwise.py, makes for the same plan. Every run makes it anew, and then
shrinks it. An *earlier* suite is one that a past run of this command saved, and that testers may
have used.

If a value is in no allowed case, the suite is made without it. Standard error then begins with a
line for each such value, in the plan's order, such as `No case can have "Safari" for "browser".`

## Saving the tables
`--out FOLDER` saves the tables there as suite.csv and pairs.csv, in place of printing them. It
makes the folder if it's missing, and files that are replaced keep their permissions.

    tmp/main examples/portal.json --out tmp/portal

Each cell holds its name or value exactly, except that one which a spreadsheet would run or change
as a number, such as `=1+1` or `10.10`, has a `'` before it. A value such as `DEC25` or `₹500` gets
no `'`, so a spreadsheet may still show it as a date or an amount. **Open the files split at
commas,** since another separator could run part of a value, such as `a;=1+1`, as a formula.

Before `--out` replaces a suite.csv with different bytes, it copies that file as it is then, with
its permissions. The copy goes in the same folder, under the first of the names earlier-1.csv,
earlier-2.csv and so on that's unused, and standard error says `The earlier suite is in
earlier-1.csv.` To go back to its cases, give it to `--keep`. The program never removes a copy.

The save is refused, with exit code 2, in these cases:
- The copy can't be made, or either table is a link to a copy. Neither table changes.
- suite.csv is a link that leads out of its folder. Neither table changes.
- suite.csv is edited between being copied and being replaced. The edit stays, but one that comes in
  the very instant of the replacement can't be noticed, and is lost.

## When the plan changes
`--keep FILE` starts from an earlier suite, so that the testers' cases keep their numbers and
values. FILE may be the one that `--out` replaces:

    tmp/main examples/portal.json --keep tmp/portal/suite.csv --out tmp/portal

Earlier cases get values for any new settings, and a few cases are added for the pairs that are
left. On the example, one more language adds four cases, and a new two-valued setting adds none. A
case is retired if the plan no longer allows it, or if other cases test its pairs. Standard error
gives the reason for each, and then the totals, as in `Kept 16, added 4, retired 0.` NOTES.md has
the exact steps.

**A column that names no setting is dropped,** so once `--out` has replaced FILE, the testers' notes
are only in its copy. If some setting also has no column, FILE is refused. To rename a setting,
rename its column too.

**Respelling a value retires its cases.** Changing `macOS` to `MacOS` retires 7 of the example's 16,
unless you change it in FILE too. The same happens if a spreadsheet saves `DEC25` as `25-Dec`.

**A blank column for a new setting retires every case,** since an empty cell isn't one of the
setting's values. Leave the column out, and the program fills it in.

**A retired number can come back.** Added cases are numbered on from the highest number in FILE,
even if its case is now retired. Nothing else is remembered, so a number that a past run retired can
go to a new case, if it's above all those in FILE.

**Two values that differ only by a `'` can be confused.** Past versions also put a `'` inside some
cells, and saved `admin';--` as `admin';'--`. Their suites can still be kept. But if a setting has
both of those values, that cell is taken for the second. The same goes for two settings' names.

## Grouping by one setting
`--group-by SETTING` lets a tester finish with one of its values before starting the next:

    tmp/main examples/portal.json --group-by system

Cases 1 to 4 are then on Windows, 5 to 11 on macOS and 12 to 16 on Android. They're the same cases
as without the option, numbered down the page. The groups follow the plan's order of values, with
nothing between them. Each has its required cases first, in the plan's order, and then the rest,
sorted by the plan's order of values, first setting first.

**With `--keep` too, earlier cases keep their numbers,** since testers have logged bugs against
them. The cases are still grouped, but a group's numbers may not be one run. Added cases are
numbered down the page, on from the highest earlier number.

## How small, and how fast
The old generator's own cleanup only drops exact duplicates. This command replaces that with a
search that dissolves whole cases. It takes one out, and moves the pairs that only it tested into
spare positions in the others. Where no position is spare, a pair pushes another out, which is then
moved in turn. To see the old suite, run `python3 legacy/old_pairwise.py examples/portal.json`.

The same plan and options always give the same suite, which isn't always the smallest possible. To
look for a smaller one, raise `--effort` from its 100000 moves for each attempt on a case, or try
another `--seed`.

| Settings × values | Old suite | New suite | Time |
|-|-:|-:|-:|
| 13 × 3 | 30 | 15 | 0.3 s |
| 20 × 10 | 262 | 189 | 3 s |
| 100 × 10, with 200 forbidden combinations | 572 | 305 | 1 min |
| 195 countries, each tied to one of 150 currencies, with 5 browsers and 4 accounts | 975 | 975 | 1 s |
| The same, where half of the countries have two currencies | 1,011 | 1,005 | 20 s |

A run has no time limit, and shows no progress. A very tangled plan takes minutes, as one with 150
forbidden combinations over 40 on/off settings does.

## When a run fails
| Exit code | Cause |
|-|-|
| 1 | There's a mistake in the plan, or in the suite that's kept. |
| 2 | An option is wrong, or a file can't be read or written. |
| 3 | The old generator fails, gives cases that don't follow the plan, or misses an allowed pair. |

The old generator runs even with `--keep`, so it can fail then too. It runs out of stack if 300
settings each depend on the next. If its process dies, Stet's runtime logs a stack trace above the
line that says "the old generator failed".

## What's checked, proved and tested
### Checked on every run
Nothing is proved about the old generator or the search, so the program checks their cases. If one
of these doesn't hold, it stops before it prints or saves a suite. It's proved that the check can't
be skipped, and lets no bad suite through (src/promises.stet, src/coverage.stet, src/suite.stet,
src/ledger.stet).
- Every allowed pair is tested, and so is every pair that the old suite tested. If the old generator
  leaves a pair out, the program works out for itself that every case with it is forbidden.
- Every case gives each setting one of its values, and has no forbidden combination.
- Every required case is there, unchanged.
- There are no more cases than the old suite has without its duplicates. With `--keep`, the earlier
  cases that the plan still allows are counted with the old suite's.
- With `--keep`, an earlier case that stays has the same value as before for each setting in FILE.
  If one is retired because other cases test its pairs, they do test them.

### Proved
**The plan** has just the settings, forbidden combinations and required cases that are in the
client's file, with none lost, added or changed. No two settings, and no two values of one setting,
have names that look alike (src/plan.stet). A plan is refused with "every possible case is
forbidden" only if that's true. Whenever the search runs, it's given the `--effort` and `--seed`
that were asked for.

**The suite's table** has each case once, with its number and the names of its values. A suite
that's made afresh is numbered 1, 2, 3 down the page, and a kept one is listed by number, unless
it's grouped. With `--group-by`, the cases that have one value of that setting are listed together,
in the order given above. Grouping comes after the search, and adds, drops or changes no case
(src/listing.stet, src/grouping.stet).

**The pair table** has one row for each pair, in the plan's order, with the numbers of exactly the
cases that test it, in rising order (src/tables.stet). A row says "none" only if no allowed case has
the pair. It then says "none: forbidden" exactly when a forbidden combination is that pair, or one
of its values alone.

**The values** that are found to be untested are just those that the suite lacks, and no allowed
case has one (src/messages.stet).

**With `--keep`,** each row that's read from FILE becomes one earlier case, with that row's number
and values (src/earlier.stet). That case is either retired, or in the suite under its own number. No
number in FILE goes to another case, even with `--group-by`. A case is retired for a value only if
the plan lacks that value. It's retired as forbidden only if it's forbidden whatever values the new
settings take (src/ledger.stet).

**With `--out`,** the bytes that were read from suite.csv are only replaced with others after the
step that copies them has succeeded (src/main.stet, src/out_folder.stet).

### Only tested
**The plan.** Tests show that a valid plan gets a suite, and isn't refused or stopped at the check.
They also show that a plan which allows no case is refused, that each mistake gets the right
message, and which names count as looking alike.

**The old generator.** In the promises above, the old suite is whatever the generator returns. Tests
show that it's handed the plan correctly, that its cases match a plain model's, and that the exit
code is 3 if its process dies.

**The search.** Only tests show how small the suites are, how fast a run is, and what the search
does with its effort and seed. The same goes for required cases coming first, in a run without
`--keep` or `--group-by`.

**Printing.** The proofs stop at the text of each cell, and at finding the untested values. Printing
the tables and a line for each such value is only tested. So is saving the tables as CSV, with at
most a `'` before each cell.

**Keeping.** Tests show that FILE is split into the right rows and cells, which `'` marks are taken
off, and which files are refused. They compare a run with the steps in NOTES.md, for which earlier
case a required one takes, which allowed cases are retired, and the order and numbers of added
cases, each of which has a pair of its own unless it's required. They also show that each retired
case is reported with its reason, and that an unchanged plan gives the same tables.

**Grouping.** Tests show that a wrong name is refused before the search, and that the search's
result and standard error are the same as in a run without `--group-by`.

**Saving.** What's left on the disk is only tested. A copy has the replaced suite's bytes and
permissions, is whole even after a crash, and is never overwritten. An edit to suite.csv during a
run isn't lost, except in the instant that's described above. Both tables keep their permissions,
and the pair table belongs to the suite beside it, even after a crash or two runs at once. Two runs
that keep and replace one suite take turns, and a case is reported as retired before it leaves the
saved suite.
