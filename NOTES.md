# Notes

## Open questions about the spec
None.

## What must always hold
1. An answer is the exact value of the formula as it was typed, so 0.1 is one tenth. That includes an evident answer, which skips the calculation. It's rounded only once, for printing.
2. An inverse is the smallest count whose cumulative chance reaches the target.
3. Invalid arguments that can be read are never refused as too large.
4. A whole number that's one away from the answer as typed fails, whatever the tolerance, and with `--doubles` too.
5. An output never gets credit for more correct digits than it has, and one that's within the tolerance isn't failed, unless it has to be exact.
6. Neither `#NAME?` nor a case that couldn't be checked ever counts as a pass.
7. Only `--doubles` lets the stored arguments' answer pass an output. It never fails an output that passes without it, and never changes an answer or a count of correct digits, though `compare`'s report may shorten the long chance of a row that it passes.
8. A failure is only blamed on the doubles if its output is right for the stored arguments.
9. In `compare`, every row of either file is in exactly one case, with the grade that `check` gives it. Swapping the files swaps `broken` with `fixed`, and `worse` with `better`.
10. `compare` never exits with 0 if a case that passed now fails or is gone.
11. The cases that are generated around a jump really are on either side of it.
12. A very long cell never makes another row's line longer.

## Other rules that a user would notice

### Formulas and answers
- Function names ignore case, and a formula may begin with `=`. Arguments may be separated by semicolons, but a decimal comma is refused. A count's fraction is dropped, and any `cumulative` but 0 means TRUE.
- These arguments are invalid, and any other count that can't happen has a chance of 0:
  - a negative count, even if dropping its fraction would give 0, or a p or a target outside 0 to 1;
  - choosing more than there are, more successes than trials or draws, more draws or marked items than the population, or low above high;
  - COMBINA(0, k) unless k is 0;
  - a negative binomial with 0 successes or a p of 0, and its inverse at 1 unless p is 1.
- An evident answer comes at once, however large the counts. An inverse is 0 at a target of 0, even where that count can't happen, and the largest possible count at a target of 1.
- A tie rounds to even. `answer` prints an empty line for a formula that it can't answer.

### Files
- Column names ignore case. A file is refused if two columns have exactly the same name, unless that's empty.
- A line of only spaces and tabs is skipped as an empty one is, before the header too, and counts in line numbers. It's kept inside a quoted cell. Any other row with the wrong number of cells gets the file refused.
- `key` and `check --csv` keep a file's other columns, replace any that have the names of their own, and drop blank rows. `compare --csv` keeps none of the other columns.
- A file with no cases gives `check` and `compare` an exit code of 2. Any command exits with 3 if its output was lost, or 141 if its reader went away.

### Verdicts
- An output is also an error if it begins with `Err:`, or is NaN or an infinity. A blank or unreadable output, such as `#####`, isn't checked.
- `#NAME?` has 0 correct digits. Only that spelling is known, in either case and with any spaces around it, so a translation such as `#NOM?` counts as any other error.
- If the answer is 0, only an output of 0 passes against it. An answer outside a double's range is still the answer, so an error fails, and so does 0 for a chance.
- Above 2^53, a count can pass though it's further off than one that fails. For COMBIN(378079,3), 9.00726562589208E+15 is one too high and fails, while 9.00726562589300E+15 passes.
- `--doubles` stores every argument as the nearest double, with a tie to even, before a count's fraction is dropped. A ratio is stored as one value. One that's too near 0 is stored as 0, even if it's negative, and one that's too large makes the stored arguments invalid. Their answer is never rounded, and is held to the same tolerance. So a pass may show few correct digits, or none. A pass has no cause, and a failure keeps the one that it had.

### Causes
- src/causes.stet lists them, in the report's order.
- An output fits a chance roughly if it has at least 6 correct digits of it, and 2 more than of its own answer. One that only fits the stored arguments' answer roughly has `lost_precision`, even if another cause fits too.
- An output that fits more than one of `wrong_tail`, `cumulative_flag` and `boundary` gets the first whose value it's within the tolerance of, or else the first that it fits roughly. An output of 0 is never called the wrong tail.

### What's shown
- `check` and `compare` show a chance to 17 digits, or to three more than the output got right, which can be thousands. An answer of more than 40 characters is shortened in the reports, and never in CSV. Both reports round such a whole number as they would a chance, and `compare`'s rounds such a chance to 17 digits if its row passes.
- In a report's list, a cell of more than 80 characters is printed in full, but doesn't widen its column.

### Comparing
- Two rows are one case if they call the same function name with arguments of equal value, wherever they are. So `=binom.inv(10; 1/2; 0.30)` pairs with `BINOM.INV(10,0.5,0.3)`, but not with `CRITBINOM(10,0.5,0.3)` or `BINOM.INV(10.5,0.5,0.3)`. TRUE and FALSE are 1 and 0, and an argument that's left out doesn't pair with one that's written. Repeats pair in order.
- A row with no partner, or whose formula can't be read, is a case alone. One whose output can't be read, or whose answer is over `--max-work`, still pairs.
- A case with a row that couldn't be checked is `not_checked`. Any other has this change:

  | Old row | New row passes | New row fails | No new row |
  |-|-|-|-|
  | passes | `still_passing` | `broken` | `missing` |
  | fails | `fixed` | `worse`, `better` or `still_failing` | `missing` |
  | none | `added_passing` | `added_failing` | |

- Two failures are ranked against the answer as typed. The first rule that applies says which is worse, if either is:
  1. If just one is `#NAME?`, that one.
  2. If either is an error, or the arguments are invalid, the one with fewer correct digits.
  3. For an inverse, the one that's further from the answer.
  4. Otherwise, one that's at least ten times as far from the answer as the other.
- The report counts every change, and lists the cases that are broken, worse, missing, added failing, fixed or better. `--csv` prints every case, with its formula, both rows' lines, outputs and correct digits, the answer, the change and the cause. Cases come in the new file's order, and then those that only the old file has, in its order. The formula, the answer and the report's line are the new row's, or the old one's if there's none. The cause is always the new row's.
- `--tolerance` and `--doubles` apply to both files, and only one file can be `-`. If a file can't be read or has no cases, nothing is printed. Messages name each file that's at fault as it was typed, with the line and reason for a row.

### Generating
- `generate` only makes cases for an older name, or for a function that the usual spreadsheets lack, if you name it. It repeats its cases for the same seed and size, and gives no formula twice.
- `below_jump`, `on_jump` and `above_jump` have 15-digit targets around a point where an inverse jumps. `lower_tail` and `upper_tail` are chances between 1E-300 and 1E-6. `near_certain` has trials whose chance is so near 1 that a double blurs it. `within_2_53`, `past_2_53` and `near_overflow` are counts at the end of a double's exact whole numbers, or of its range.
- `answer_from_doubles` is filled in where merely storing the arguments as doubles changes the answer enough to fail.

### Work and time
- `--max-work` limits the length of the numbers on the way, and not the time. Chances are built up from the lowest count, so at ten million trials it stops at a count of about six million. `--digits` counts against it only for a chance that isn't 0 or 1. An argument that's too long to hold, such as 1E999999999, can't be read.
- A row whose answer as typed is over `--max-work` isn't checked. If only the stored arguments' answer is, the row is graded as it is without `--doubles`. A cause that's over it isn't tried, so the failure may get a vaguer one. `generate` prints nothing if a case or its `answer_from_doubles` is over it.
- A failure can take ten times as long as its answer, or as much work as `--max-work` allows if that answer is evident. An inverse that's far too high takes two or three times as long, unless storing changes its count of trials or successes, or its target matches 1/(1 + 1E-9) to well over 18 digits.
- Comparing takes about as long as checking both files. Very long arguments add more, since they're put in lowest terms, which takes time that grows with the square of their length. So does `--fraction`, which takes half a minute for a million trials, or minutes if the chance has many digits.
