# Notes
README.md gives the rules that aren't here. There are no open questions.

## Rules that must always hold
1. Every pair that the old suite tested is still tested.
2. No case has a combination that the client has forbidden.
3. Every case that the client requires is in the suite, unchanged.
4. The suite never has more cases than the old one had after its cleanup. With `--keep`, the earlier
   cases that the plan still allows are counted with the old one's.
5. Every case can be run: it gives each setting one of that setting's values.
6. The table sends a tester to exactly the cases that test a pair.
7. Every allowed pair is tested. Nobody is told that a pair, or a whole plan, can't be tested unless
   that's so, and the reason that's given is true.
8. With `--keep FILE`, a number in FILE never goes to a different case. It's either reported as
   retired, for a true reason, or has the same value as before for each setting that FILE has.
9. With an unchanged plan, keeping a saved suite gives the same two tables. If `--group-by` is
   added, changed or left out, the suite's rows change places, and nothing else changes.
10. With `--group-by SETTING`, all the cases that have one value of SETTING are listed together.
11. Grouping costs no extra case: the suite has exactly the cases that the same command gives
    without `--group-by`.
12. A saved cell is exactly its name or value, with at most one `'` added, at its front.
13. What a replaced suite.csv held is still in that folder, even if the run is cut short, and no
    copy is ever overwritten.
14. In a run that succeeds, each value is either in some case or reported as in none, never both.

## Other rules
The plan:
- A plan is refused if it has fewer than two settings, a setting with no values, a value or a name
  that's repeated or looks like another, an empty forbidden combination, a name that isn't known, a
  required case that's forbidden or leaves a setting open, or no allowed case.
- Names have to match exactly, including capitals and spaces. A `--group-by` name that matches no
  setting is a wrong option. The message gives it, once the plan has been read and before FILE is.
- Two names look alike if they differ only in spaces at their ends, the width of a gap between
  words, invisible characters or how an accent was typed. A control character counts as a space.
  Letters that only resemble each other, such as Latin and Cyrillic "a", don't count.
- Without `--keep` or `--group-by`, required cases come first, in the plan's order. With any
  options, one that's listed twice counts once.

Standard error:
- After any values that no case can have come dropped columns, then retired cases by number, then
  the totals and the sizes. A retired case has the first reason that applies, and if several of its
  values aren't in the plan, the first in the plan's order of settings is named.
- Those lines, apart from the sizes, are written before anything is saved, so that a save that's cut
  short can't hide them. If a value that no case can have can't be reported, or another of those
  lines can't be written, the exit code is 2, and nothing is saved.
- A control character in a name is escaped there, as in `\x0a`, unless it's a tab.

With `--out`:
- Both files begin with a byte-order mark.
- Runs that save in one folder take turns, from before any FILE is read.
- If a run fails or is cut short while it saves, pairs.csv may have just a line that says to run
  again. It may also leave .earlier.draft, which is removed when the next copy is made.
- A copy is reported as soon as it's made, and stays even if the run then fails.

With `--keep FILE`:
- FILE's byte-order mark is optional, its lines end in LF or CR LF, and a blank line is skipped. Its
  first column is `case`. The other columns, and the rows, come in any order.
- A case number is plain digits, of any length, so `007` is case 7. Numbers may have gaps.
- A heading or a cell that's exactly how a setting's name, or one of that setting's values, is saved
  means that one. Any other is read without each `'` that guards against a formula or a changed
  number, whether it's before the cell or inside it.
- FILE is refused if it isn't UTF-8, with a message that names the line. It's also refused for
  malformed CSV, a wrong first heading, two columns for one setting, a row of the wrong length, or a
  case number that's repeated or isn't a positive whole number, as in a row of empty cells.
- The suite is what these four steps give:
  1. An earlier case is retired if one of its values isn't in the plan, or if it's forbidden
     whatever values the new settings take.
  2. Each required case, in the plan's order, takes the lowest-numbered earlier case, not yet taken,
     that agrees with it in every setting that FILE has. If there's none, it's added.
  3. The other earlier cases get values for the new settings, and cases are added until every
     allowed pair is tested. Both are chosen so that few are added, and each one that's added here
     tests a pair that no other case does.
  4. From the highest number down, an earlier case that no required case took is retired if the
     other remaining cases test all of its pairs.
- Without `--group-by`, the added cases that are required are numbered first, in the plan's order,
  and then the rest, sorted by the plan's order of values, first setting first.
