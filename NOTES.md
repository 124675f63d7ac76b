# Notes

## Open questions about the spec
None.

## What must always hold
1. An answer is the exact value of the formula as it was typed, so 0.1 is one tenth. That includes an evident answer, which skips the calculation. It's rounded only once, for printing.
2. An inverse is the smallest count whose cumulative chance reaches the target.
3. Invalid arguments that can be read are never refused as too large.
4. A whole number that's one away from the answer as typed fails, whatever the tolerance, and with `--doubles` too.
5. An output never gets credit for more correct digits than it has, and one that's within the tolerance isn't failed, unless it has to be exact.
6. Neither `#NAME?` nor a case that couldn't be checked ever counts as a pass.
7. Only `--doubles` lets the stored arguments' answer pass an output. It never fails an output that passes without it, and never changes an answer or a count of correct digits, though `compare`'s report may shorten the long chance of a row that it passes.
8. A failure is only blamed on the doubles if its output is right for the stored arguments.
9. In `compare`, every row of either file is in exactly one case, with the grade that `check` gives it. Swapping the files swaps `broken` with `fixed`, and `worse` with `better`.
10. `compare` never exits with 0 if a case that passed now fails or is gone.
11. The cases that are generated around a jump really are on either side of it.
12. A very long cell never makes another row's line longer.

## Other rules that a user would notice
- A counting function's answer above 2^53, with an output that stops short of its units digit, is held to the tolerance, and still fails if it's off by one as written. So an output that's further off can pass: for COMBIN(378079,3), 9.00726562589208E+15 is one too high and fails, while 9.00726562589300E+15 passes.
- An inverse at a target of 0 is 0 even where that count can't happen.
- Function names and column names ignore case, and a formula may begin with `=`. Arguments may be separated by semicolons, but a decimal comma is refused.
- A negative count is invalid even if dropping its fraction would give 0. Any `cumulative` but 0 means TRUE.
- An output is an error if it begins with `#` and a letter from A to Z, begins with `Err:`, or is NaN or an infinity. A blank or unreadable output, such as `#####`, isn't checked, and the run exits with 2. So does a file with no cases.
- An answer outside a double's range is still the answer, so an error fails, and so does 0 for a chance. Those failures have a group of their own. `--doubles` rounds the arguments and never the answer, so it only passes them if the stored arguments are invalid, or have a chance of exactly 0.
- If the answer is 0, only an output of 0 passes against it.
- `--doubles` stores every argument, including a count and `cumulative`, before a count's fraction is dropped. One that's too near 0 for a double is stored as 0, even if it's negative.
- `key` and `check --csv` keep a file's other columns, replace any that have the names of their own, and drop blank rows.
- A line of only spaces and tabs is skipped as an empty one is, before the header too, and counts in line numbers. It's kept inside a quoted cell. Any other row with the wrong number of cells gets the file refused.
- A file is refused if two of its columns have exactly the same name, unless that's empty.
- `check` shows a chance to 17 digits, or to three more than the output got right. So an output of 1 for a chance that's very near 1 can have an answer thousands of digits long. Both reports round a whole number of more than 40 digits in the same way.
- `answer` prints an empty line for a formula that it can't answer.
- An output fits a chance roughly if it has at least 6 correct digits of it, and 2 more than of its own answer. One that only fits the stored arguments' answer roughly has `lost_precision`, however few correct digits it has as typed, and even if another cause fits too.
- An inverse that's far too high is checked in a few times its answer's time. It can take longer if storing changes its count of trials or successes, or if its target matches 1/(1 + 1E-9) to well over 18 digits, since the jumps that are near such a target go on much further.
- `--max-work` limits the numbers' length and not the time. `--digits` counts against it only for a chance that isn't 0 or 1. A row whose answer as typed is over it isn't checked, even if `--doubles` could pass it. A cause that's over it isn't tried, so such a failure may get a vaguer one.
- `generate` repeats its cases for the same seed and size, gives no formula twice, and prints nothing if one of them, or its `answer_from_doubles`, is over `--max-work`.
- `compare` takes TRUE and FALSE as 1 and 0, so TRUE pairs with 1 but not with 2. An argument that's left out doesn't pair with one that's written.
- A row whose output can't be read, or whose answer is over `--max-work`, still pairs. One with an argument that's too long to hold has a formula that can't be read, so it's a case alone.
- `compare`'s messages name a file as it was typed, so standard input is `-`. If neither file can be used, or neither row of a case can be checked, both are named.
- `compare --csv` keeps none of the files' other columns.
