# Reviews

## 2027-01-07, at eb06edb
One bug, which is about time. No wrong suite, wrong table or panic was found.

### Bug: a table of the world's countries and currencies takes 6½ minutes
**Input.** Four settings, where each country has one currency. A plan can only say that by
forbidding the others, which takes 29,055 combinations. This prints the plan:

    import json
    names = lambda word, count: [f"{word}{i}" for i in range(count)]
    print(json.dumps({
        "settings": {"country": names("c", 195), "currency": names("m", 150),
                     "browser": names("b", 5), "account": names("a", 4)},
        "forbidden": [{"country": f"c{i}", "currency": f"m{j}"}
                      for i in range(195) for j in range(150) if j != i % 150],
    }))

Then run `tmp/main plan.json --out out`.

**The right answer** is 975 cases, in seconds. Each rule names the same two settings, so this is
neither the tangle nor the chain that NOTES.md says is slow. Country i with its currency, each
browser b and account (b + i) mod 4 is a smallest suite, which a script writes and compares with the
program's in under a second. A plan with no rules and 10,000 cases takes the program 0.1 s.

**What it did.** It printed nothing for 6 min 35 s, and then saved a correct suite of 975 cases.

| Countries × currencies | Time |
|-|-:|
| 50 × 38 | 1.5 s |
| 100 × 75 | 22 s |
| 195 × 150 | 6 min 35 s |
| 200 × 150, with one or two currencies each | 9 min 46 s |

At 100 × 75, it takes the same 22 s with `--effort 0`, and with `--keep` on an unchanged plan. So
does legacy/old_pairwise.py by itself. Other runs shared the machine's four cores.

### For the owner to decide
Each of these was seen, and could hurt a user. None breaks a written rule.

1. **Testers' notes are erased.** With a `result` column in out/suite.csv,
   `--keep out/suite.csv --out out` replaces the file without it. It says `The column "result" is
   dropped.`, exits with 0, and leaves no copy.
2. **Leaving out `--keep` replaces a numbered suite, with no warning.** On the example with Tamil
   added, just one of the 16 saved cases still had its number.
3. **A respelled value retires its cases.** Changing `macOS` to `MacOS` retired 7 of the example's
   16, in place. A spreadsheet can do the same: `DEC25` is saved with no `'`, and its cases were
   retired once the cells said `25-Dec`. README.md says how to rename a setting, but not a value.
4. **A retired number comes back.** Add Tamil to the example, take it out, and add Odia, keeping the
   suite each time. Case 20 was a Tamil case, and is now an Odia one. A FILE that's cut short at the
   end of a row also passes for a whole one, and its lost numbers are dealt out again.
5. **Adding a value can retire many cases that are still allowed.** With 60 devices, 6 languages and
   some rules, a fourth account type added 60 cases and retired 52 of the 360, as step 4 says.
6. **With `--keep`, a group isn't one run of numbers.** On the example with Tamil added, Windows has
   cases 16, 17, 15, 8 and 6. This is the first open question in NOTES.md.
7. **A link out of the `--out` folder costs the pair table.** If suite.csv is a link to a shared
   folder, the save is refused with exit code 2. By then pairs.csv has been replaced with "Run the
   command again", and each further run fails in the same way. `--keep` can't read that link either.
8. **A search box can't be given both `""` and `" "`,** or `"Ravi"` and `"Ravi "`, since they look
   alike.
9. **Slow plans show no progress.** 150 rules over 40 on/off settings took 91 s. Nine settings that
   must all differ took 62 s, and gave 127 cases where 72 would do. A chain of 300 settings fails
   with exit code 3.

### What was tried, and held
- 800 runs of four plan changes, with and without `--keep` and `--group-by`, judged against a list
  of every allowed case: the pairs, the numbers, the reasons for retiring, and keeping a second time.
- About 3,000 plans with odd names (quotes, formula signs, line breaks, NUL, byte-order marks, empty
  names), saved and kept. Each gave the same two files.
- About 400 suites with some columns or rows deleted. `--keep` added just as many cases as were
  deleted.
- Six runs at once on one suite, and 150 runs that were sent a signal at a random time, of which 15
  were cut short. A pair table was always right, or said to run again.
- A FILE that's empty, cut short, doubled, a pipe, the pair table or the printed output. Links to
  the plan, the folder and the program, odd paths, and a full disk for standard output and error.
- Up to 10,000 cases, 200 settings and 500 values, made afresh and then kept through a change.

## 2027-01-07, a second review, at 7cf645c
Two more bugs, of which the second is small. The code hasn't changed since the review above, so
what that found still stands.

### Bug: `--out` puts a `'` in the middle of some values, even in a required case
**Input.** Run `tmp/main plan.json --out out` on this plan:

    {
      "settings": {"password": ["Pass;@word1", "admin';--", "name,-date"], "browser": ["Chrome"]},
      "required": [{"password": "Pass;@word1", "browser": "Chrome"}]
    }

**The right answer** is those three values, as they're printed without `--out`. SPEC.md says that
required cases remain unchanged, and the ticket that the files hold the rows that would have been
printed. The one change that NOTES.md allows is a `'` *before* a cell.

**What it did.** It exited with 0, gave no warning, and saved these in both files:

| In the plan | In the cell |
|-|-|
| `Pass;@word1`, which is required | `Pass;'@word1` |
| `admin';--` | `admin';'--` |
| `name,-date` | `name,'-date` |

So a tester who works from the file types the wrong password, and can't tell that the `'` isn't part
of it. The same happens to `UTC,+05:30`, `-Wl,-z,now` and a value whose second line starts with
`- `. `--keep` takes the marks off again, so a round trip doesn't show them. They do guard against
formulas in a spreadsheet that's set to another separator. If the owner wants them for that, then
testers need to be told.

### Bug: the program panics if the old generator's process dies
**Input.** Run `tmp/main plan.json --out out` on a plan of 400 on/off settings. After a second, send
SIGKILL to the `python3` process below it, as the system may do when memory runs out. No plan was
found that kills that process by itself.

**The right answer** is "the old generator failed", with exit code 3, as README.md says.

**What it did.** It exited with 101, and printed a stack trace under this line. Nothing was saved.

    stopped: Panic at std/foreign.stet:193 "A call of foreign code failed. See the host's error for the reason."

### For the owner to decide
Each of these was seen, and could hurt a user. None breaks a written rule.

1. **A blank column for a new setting retires every case.** Add `network` to the example, and add
   that heading to suite.csv for the program to fill in. Keeping it in place gives "Kept 0, added
   16, retired 16", exits with 0 and leaves no copy. Without the heading, all 16 are kept.
2. **An edit to FILE during a run is lost in silence.** A row that was added to out/suite.csv while
   `--keep out/suite.csv --out out` ran was gone afterwards, and the report said "retired 0".
3. **A value can drop out of the suite with no warning.** Forbid Safari on macOS in the example, and
   no case has Safari. Standard error gives just the sizes, so only the pair table shows why.
4. **A setting that's taken out and put back gets other values under the same numbers.** With
   `network` dropped for one run, and then restored along with a new language, 8 of the example's
   16 cases had changed.
5. **Some names that can be drawn differently are refused as looking alike:** the emoji flags of
   England and Scotland, and a Telugu name with and without a zero-width non-joiner.
6. **A new setting can retire most of a suite,** as a new value does in item 5 of the first review.
   Adding 100 devices, each tied to one system, retired 579 of 828 cases that were still allowed.

### What was tried, and held
- 400 plans with many rules of two to five settings, judged against a list of every allowed case.
  Each suite was right, was no larger than a greedy choice from that list, and stayed the same when
  it was kept with another seed and effort.
- Plans with cases that can't be dissolved, such as a channel for which most settings don't apply.
  The search didn't give up early.
- A million cases, 17,280 required cases, a FILE of all 17,280 possible cases, a new setting for
  29,250 kept cases, and up to 200 devices tied to systems. Just the sizes and times were looked at.
  The slowest took 42 s.
- A plan that's empty, doubled, deeply nested, UTF-16 or Windows-1252, or has a byte-order mark, a
  repeated name or a value of the wrong type. Seeds at their limits, and `--group-by` with a name
  that's empty or starts with a dash.
- Python's environment variables, modules of the same names in the working folder, closed standard
  streams, and a missing main.foreign. Stopping the program leaves no Python running.
