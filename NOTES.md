# Notes

## Open questions
SPEC.md leaves these open. Each has the answer that the program gives today.

- **Is a pair allowed if no rule names it, but every case that has it would be forbidden?** No.
  Nobody could run such a case, so the pair goes untested, and the table says so.
- **What if the client requires a case that they also forbid?** The plan is refused, since one of
  the two promises would have to be broken.
- **Can a required case leave a setting open?** No. It couldn't then "remain unchanged".
- **What is an "obvious duplicate"?** A case that's the same as an earlier one in every setting.

## Rules that must always hold
1. Every pair that the old suite tested is still tested.
2. No case has a combination that the client has forbidden.
3. Every case that the client requires is in the suite, unchanged.
4. The suite never has more cases than the old one had after its cleanup.
5. Every case can be run: it gives each setting one of that setting's values.
6. The table sends a tester to exactly the cases that test a pair.
