# Reviews

## 2027-01-07, at eb06edb
One bug, which is about time. No wrong suite, wrong table or panic was found.

### Bug: a table of the world's countries and currencies takes 6½ minutes
**Input.** Four settings, where each country has one currency. A plan can only say that by
forbidding the others, which takes 29,055 combinations. This prints the plan:

    import json
    names = lambda word, count: [f"{word}{i}" for i in range(count)]
    print(json.dumps({
        "settings": {"country": names("c", 195), "currency": names("m", 150),
                     "browser": names("b", 5), "account": names("a", 4)},
        "forbidden": [{"country": f"c{i}", "currency": f"m{j}"}
                      for i in range(195) for j in range(150) if j != i % 150],
    }))

Then run `tmp/main plan.json --out out`.

**The right answer** is 975 cases, in seconds. Each rule names the same two settings, so this is
neither the tangle nor the chain that NOTES.md says is slow. Country i with its currency, each
browser b and account (b + i) mod 4 is a smallest suite, which a script writes and compares with the
program's in under a second. A plan with no rules and 10,000 cases takes the program 0.1 s.

**What it did.** It printed nothing for 6 min 35 s, and then saved a correct suite of 975 cases.

| Countries × currencies | Time |
|-|-:|
| 50 × 38 | 1.5 s |
| 100 × 75 | 22 s |
| 195 × 150 | 6 min 35 s |
| 200 × 150, with one or two currencies each | 9 min 46 s |

At 100 × 75, it takes the same 22 s with `--effort 0`, and with `--keep` on an unchanged plan. So
does legacy/old_pairwise.py by itself. Other runs shared the machine's four cores.

### For the owner to decide
Each of these was seen, and could hurt a user. None breaks a written rule.

1. **Testers' notes are erased.** With a `result` column in out/suite.csv,
   `--keep out/suite.csv --out out` replaces the file without it. It says `The column "result" is
   dropped.`, exits with 0, and leaves no copy.
2. **Leaving out `--keep` replaces a numbered suite, with no warning.** On the example with Tamil
   added, just one of the 16 saved cases still had its number.
3. **A respelled value retires its cases.** Changing `macOS` to `MacOS` retired 7 of the example's
   16, in place. A spreadsheet can do the same: `DEC25` is saved with no `'`, and its cases were
   retired once the cells said `25-Dec`. README.md says how to rename a setting, but not a value.
4. **A retired number comes back.** Add Tamil to the example, take it out, and add Odia, keeping the
   suite each time. Case 20 was a Tamil case, and is now an Odia one. A FILE that's cut short at the
   end of a row also passes for a whole one, and its lost numbers are dealt out again.
5. **Adding a value can retire many cases that are still allowed.** With 60 devices, 6 languages and
   some rules, a fourth account type added 60 cases and retired 52 of the 360, as step 4 says.
6. **With `--keep`, a group isn't one run of numbers.** On the example with Tamil added, Windows has
   cases 16, 17, 15, 8 and 6. This is the first open question in NOTES.md.
7. **A link out of the `--out` folder costs the pair table.** If suite.csv is a link to a shared
   folder, the save is refused with exit code 2. By then pairs.csv has been replaced with "Run the
   command again", and each further run fails in the same way. `--keep` can't read that link either.
8. **A search box can't be given both `""` and `" "`,** or `"Ravi"` and `"Ravi "`, since they look
   alike.
9. **Slow plans show no progress.** 150 rules over 40 on/off settings took 91 s. Nine settings that
   must all differ took 62 s, and gave 127 cases where 72 would do. A chain of 300 settings fails
   with exit code 3.

### What was tried, and held
- 800 runs of four plan changes, with and without `--keep` and `--group-by`, judged against a list
  of every allowed case: the pairs, the numbers, the reasons for retiring, and keeping a second time.
- About 3,000 plans with odd names (quotes, formula signs, line breaks, NUL, byte-order marks, empty
  names), saved and kept. Each gave the same two files.
- About 400 suites with some columns or rows deleted. `--keep` added just as many cases as were
  deleted.
- Six runs at once on one suite, and 150 runs that were sent a signal at a random time, of which 15
  were cut short. A pair table was always right, or said to run again.
- A FILE that's empty, cut short, doubled, a pipe, the pair table or the printed output. Links to
  the plan, the folder and the program, odd paths, and a full disk for standard output and error.
- Up to 10,000 cases, 200 settings and 500 values, made afresh and then kept through a change.
