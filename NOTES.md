# Notes

## Rules that must always hold
1. Every pair that the old suite tested is still tested.
2. No case has a combination that the client has forbidden.
3. Every case that the client requires is in the suite, unchanged.
4. The suite never has more cases than the old one had after its cleanup. With `--keep`, the earlier
   cases that the plan still allows are counted with the old one's.
5. Every case can be run: it gives each setting one of that setting's values.
6. The table sends a tester to exactly the cases that test a pair.
7. Every allowed pair is tested. Nobody is told that a pair, or a whole plan, can't be tested unless
   that's so, and the reason that's given is true.
8. With `--keep FILE`, a number in FILE never goes to a different case. It's either reported as
   retired, for a true reason, or has the same value as before for each setting that FILE has.
9. With an unchanged plan, keeping a saved suite gives the same two tables. If `--group-by` is
   added, changed or left out, the suite's rows change places, and nothing else changes.
10. With `--group-by SETTING`, all the cases that have one value of SETTING are listed together.
11. Grouping costs no extra case: the suite has exactly the cases that the same command gives
    without `--group-by`.
12. A saved cell is exactly its name or value, with at most one `'` added, at its front.
13. What a replaced suite.csv held is still in that folder, even if the run is cut short, and no
    copy is ever overwritten.
14. In a run that succeeds, each value is either in some case or reported as in none, never both. If
    a value that no case can have can't be reported, the exit code is 2, and nothing is saved.

## Other rules
- A pair isn't allowed if every case that has it would be forbidden, even if no rule names it.
- A plan is refused if a required case is forbidden, or leaves a setting open.
- An "obvious duplicate" is a case that's the same as an earlier one in every setting.
- If the old generator misses an allowed pair, the run fails with exit code 3, even with `--keep`.
- If the old generator's process dies before it answers, the run fails with exit code 3. Stet's
  runtime logs the crash, with a stack trace, above the line "the old generator failed".
- A run has no time limit, and shows no progress. A plan takes minutes if its rules are very
  tangled, as with 150 rules over 40 on/off settings. If 300 settings each depend on the next, the
  old generator runs out of stack, and the run fails with exit code 3.
- A plan is refused if it has fewer than two settings, a setting with no values, a value or a name
  that's repeated or looks like another, an empty forbidden combination, a name that isn't known, or
  no allowed case.
- Names have to match exactly, including capitals and spaces.
- Two names look alike if they differ only in spaces at their ends, the width of a gap between
  words, invisible characters or how an accent was typed. A control character counts as a space.
  Letters that only resemble each other, such as Latin and Cyrillic "a", don't count.
- Without `--keep` or `--group-by`, required cases come first, in the plan's order.
- A required case that's listed twice appears once, and takes at most one earlier case.
- The pair table has every pair, in the plan's order. One that can't be tested says why.
- The sizes of the old and new suites go to standard error. A control character in a name is escaped
  there, as in `\x0a`, unless it's a tab.
- `--out` makes its folder, and replaces what's in both files, which keep their permissions. If a
  run fails or is cut short while it saves, pairs.csv may have just a line that says to run again.
- If suite.csv is edited between being copied and being replaced, it stays as it was edited, and the
  exit code is 2. Only an edit in the instant of the replacement itself can't be noticed.
- A copy is reported as soon as it's made, and stays even if the run then fails. A run that's cut
  short may leave .earlier.draft, which is removed when the next copy is made.
- If suite.csv or pairs.csv is a link to a copy, the exit code is 2, and neither table changes.
- The CSV files are for spreadsheets. They begin with a byte-order mark, and a cell that would be
  run as a formula or changed as a number, such as `=1+1` or `10.10`, has a `'` before it. A date
  or a time that's written with letters doesn't, and nor does `₹500`.

With `--keep FILE`:
- A heading or a cell that's exactly how a setting's name, or one of that setting's values, is saved
  means that one. Any other is read without each `'` that guards against a formula or a changed
  number, whether it's before the cell or inside it.
- FILE's byte-order mark is optional, and its lines end in LF or CR LF. Its first column is `case`.
  The other columns, and the rows, come in any order. FILE may be the one that `--out` replaces.
- A blank line in FILE is skipped. A row of empty cells is refused, since it has no case number.
- A FILE that isn't UTF-8 is malformed, so the exit code is 1. The message names the line.
- A case number is plain digits, of any length, so `007` is case 7. Numbers may have gaps.
- A column that names no setting is dropped, and a setting with no column is new. FILE is refused if
  there are both, and for malformed CSV, a wrong first heading, two columns for one setting, a row
  of the wrong length, or a case number that's repeated or isn't a positive whole number.
- The suite is what these steps give:
  1. An earlier case is retired if one of its values isn't in the plan, or if it's forbidden
     whatever values the new settings take.
  2. Each required case, in the plan's order, takes the lowest-numbered earlier case, not yet taken,
     that agrees with it in every setting that FILE has. If there's none, it's added.
  3. The other earlier cases get values for the new settings, and cases are added until every
     allowed pair is tested. Both are chosen so that few are added, and each one that's added here
     tests a pair that no other case does.
  4. From the highest number down, an earlier case that no required case took is retired if the
     other remaining cases test all of its pairs.
- Added cases are numbered on from the highest in FILE, even if that's retired: first the required,
  in the plan's order, then the rest, sorted by the plan's order of values, first setting first.
  Both tables list the numbers in rising order. For `--group-by`, see below.
- After any values that no case can have, standard error gives dropped columns, then retired cases
  by number, each with the first reason that applies, then the sizes.
- If several of a case's values aren't in the plan, the first in its order of settings is named.
- With `--out`, the retired cases are reported before anything is saved, so that a save that's cut
  short can't hide them. If that report can't be written, the exit code is 2, and nothing is saved.
- Runs that save in one folder take turns, from before FILE is read.

With `--group-by SETTING`:
- The groups are in the plan's order of SETTING's values, with nothing between them. Each has its
  required cases first, in the plan's order, and then the rest, sorted by the plan's order of
  values, first setting first.
- The cases are numbered 1, 2, 3 down the page. With `--keep`, earlier cases keep their numbers, and
  just the added ones are numbered down the page, on from the highest in FILE. The pair table lists
  the numbers in rising order either way.
- A SETTING that isn't exactly a setting's name is a wrong option, with exit code 2. The message
  gives the name, as soon as the plan has been read, and before any FILE is.
