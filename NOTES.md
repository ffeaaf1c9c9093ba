# Notes

## Open questions
SPEC.md leaves these open. Each has the answer that the program gives today.

- **Is a pair allowed if no rule names it, but every case that has it would be forbidden?** No.
  Nobody could run such a case, so the pair goes untested, and the table says so.
- **What if the client requires a case that they also forbid?** The plan is refused, since one of
  the two promises would have to be broken.
- **Can a required case leave a setting open?** No. It couldn't then "remain unchanged".
- **What is an "obvious duplicate"?** A case that's the same as an earlier one in every setting.
- **What if the old generator misses an allowed pair?** The run fails with exit code 3, and gives no
  suite. Adding a case for that pair could make the suite grow.
- **May two values, or two settings, have names that look alike,** such as "Safari" and "Safari "?
  No, the plan is refused, since a tester could take an allowed case for a forbidden one. To test a
  stray space on purpose, say so in the name. Letters that only resemble each other, such as Latin
  and Cyrillic "a", aren't caught.
- **Should a run have a time limit?** It has none, and shows no progress. A plan takes minutes if
  its rules are very tangled, as with 150 rules over 40 on/off settings, or if 100 settings each
  depend on the next. With a chain of 300, the old generator runs out of stack, and the run fails
  with exit code 3. A limit would also stop plans that were about to finish.
- **Should the CSV files mark every value that has a digit?** They don't, so a spreadsheet may show
  `DEC25`, `May 2024` or `12 AM` as a date or a time. Marking them all would stop that, but Excel
  would then show `'Windows 11`.

## Rules that must always hold
1. Every pair that the old suite tested is still tested.
2. No case has a combination that the client has forbidden.
3. Every case that the client requires is in the suite, unchanged.
4. The suite never has more cases than the old one had after its cleanup.
5. Every case can be run: it gives each setting one of that setting's values.
6. The table sends a tester to exactly the cases that test a pair.
7. Every allowed pair is tested. Nobody is told that a pair, or a whole plan, can't be tested unless
   that's so, and the reason that's given is true.

## Other rules
- A plan is refused if it has fewer than two settings, a setting with no values, a value or a name
  that's repeated or looks like another, an empty forbidden combination, a name that isn't known, or
  no allowed case.
- Names have to match exactly, including capitals and spaces.
- Two names look alike if they differ only in spaces at their ends, the width of a gap between
  words, invisible characters or how an accent was typed. A control character counts as a space.
- Required cases come first, in the plan's order. One that's listed twice appears once.
- The pair table has every pair, in the plan's order. One that can't be tested says why.
- The sizes of the old and new suites go to standard error.
- `--out` makes its folder, and replaces what's in both files, which keep their permissions. If a
  run fails or is cut short while it saves, pairs.csv may have just a line that says to run again.
- The CSV files are for spreadsheets. They begin with a byte-order mark, and a cell that would be
  run as a formula or changed as a number, such as `=1+1` or `10.10`, has a `'` before it. A date
  or a time that's written with letters doesn't, and nor does `₹500`.
