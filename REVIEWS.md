# Reviews

Of the bugs below, two are still open: `--fraction` is slow for a rare event, and an error that begins with a letter outside ASCII isn't read. The owner has settled that `--doubles` fails an inverse that's one away.

## 2027-01-09, a second look

This looked where the review below didn't. Again no wrong answer or verdict was found. There are four more bugs: two in the causes, one of speed and one in reading a file. That review's bugs and gaps still stand, since the code hasn't changed.

### Bugs, worst first

**1. A real loss of precision is blamed on the doubles.**

    printf 'formula,output\n"BINOM.DIST(0,1,0.999999999999994,FALSE)",5.99520012345678E-15\n' |
      answerkey check - --doubles

- Right: a failure that's put down to the function, such as `lost_precision`. The answer for the stored arguments is 5.99520433297585E-15, so the output has only 6 correct digits of that one too. That's why `--doubles` fails it.
- Seen: it's listed under "Inputs rounded to doubles", with "The output is right for the doubles that are nearest to the arguments." It has the same cause without the option.
- README.md calls a cause a guess, but this one contradicts the same run's verdict. It's also the group that the team crosses off by hand, so a bug that could be mended is dismissed. Take the 15 `near_certain` cases of a plain `generate`, and a product that's off from the stored arguments' answer by one part in 10^8. All 15 fail, and 9 get this cause.

**2. A product that ignores `cumulative` is told that it has the wrong tail.**

    printf 'formula,output\n"BINOM.DIST(52,100,0.3,FALSE)",0.999998648851139\n' | answerkey check -

- Right: `cumulative_flag`. The output is BINOM.DIST(52,100,0.3,TRUE) in all its 15 digits. 1 minus the answer is 0.999997789667342, which matches in only 6.
- Seen: "Wrong tail", with "The output is 1 minus the answer."
- Over every k from 0 to 100, that one fault is reported as 51 `cumulative_flag` and 49 `wrong_tail`. From k = 65 the output is within the tolerance of both, so either is fair. For k = 52 to 64 it isn't.

**3. `--fraction` takes minutes for a million trials of a rare event.**

    answerkey answer --fraction 'BINOM.DIST(1,1000000,1E-6,FALSE)'

- Right: about half a minute at most, which is what README.md gives for a million trials. The answer is 999999^999999 / 10^5999994, which Python's `decimal` writes out in 0.3 s.
- Seen: 182 s in a release build. Without `--fraction` it takes 0.1 s, and with a chance of 0.3 it takes 4 s. README.md doesn't say that the chance's digits matter.

**4. A line of spaces makes the whole file unreadable.** This one is minor.

    printf 'formula,output\nFACT(3),6\n \nFACT(4),24\n' | answerkey check -

- Right: two passes. NOTES.md says that blank rows are dropped, and an empty line is, as is a row of blank cells.
- Seen: nothing is checked, and the exit code is 2. The message gives line 3, but adds that "a formula with commas needs quotes around it".

### Known gaps, for the owner to decide

- **An infinity or NaN passes for invalid arguments,** as NOTES.md says. So `inf` for FACT(-1) is an exact pass, though it suggests that the product never checked its argument. A finite number there fails as `accepted_invalid`.
- **An output of 0 is never called the wrong tail.** A product with its tails swapped gives 0 for BINOM.DIST(10,10,0.5,TRUE), which is 1, and that's `early_underflow`. It could be either.

### What was tried

- The causes, on about 2,000 generated cases, for eight products simulated in doubles. One used logarithms, and the others each had a fault: plain powers, `>` for `>=`, a count off by one, a tail taken from 1, swapped tails, a flipped flag, or 10-digit outputs. Also sweeps over every count. Apart from bugs 1 and 2, the causes were fair guesses.
- `compare` on about 58,000 cases, against a separate model of the pairing and the ranking that took `check`'s grades as given. They had many repeats, odd spellings of equal arguments, errors and unreadable outputs, at four tolerances, with and without `--doubles`. Every pair, change and count agreed.
- 40,000 rows with mangled formulas and outputs, through `check`, `key` and `compare`. None panicked.
- Times for inverses, draws, ranges and `--fraction` at a million trials, and for a few cases at ten million. A failing row can take ten times as long as its answer: 6 s for BINOM.INV at a million trials. One for a range at ten million took 52 s. An inverse that's over `--max-work` is refused after about 10 s. A file of a million small rows takes 2 s and 1 GB.
- Wrong, repeated and misplaced options, a folder for a file, closed standard streams, stray quotes and short rows. `generate` gives the same cases on one core as on four, and README.md's examples print what it shows.

## 2027-01-09, after `--doubles`

No wrong answer, verdict or exit code was found. There are three bugs, none of which changes a pass or a failure.

### Bugs, worst first

**1. One long answer makes `compare`'s report gigabytes long.**

    { echo formula,output; seq 5000 | sed 's/.*/"COMBIN(&,1)",#NUM!/'
      echo '"BINOM.DIST(999999,1000000,0.3,TRUE)",#NUM!'; } > old.csv
    { echo formula,output; seq 5000 | sed 's/.*/"COMBIN(&,1)",&/'
      echo '"BINOM.DIST(999999,1000000,0.3,TRUE)",1'; } > new.csv
    answerkey compare old.csv new.csv | wc -cL

- Right: a readable list of 5,001 fixed cases. With a short answer in the last row, the report is 225 KB and takes 13 MB of memory. NOTES.md allows one answer to be long, but even with it in full, `--csv` is just 808 KB.
- Seen: a report of 2.6 GB, which took 5 GB of memory and 18 s. Every line under "Fixed" is padded to about 523,000 characters.
- It needs no extreme case, only a fixed row whose output is rightly 1. BINOM.DIST(k,10000,0.3,TRUE) for every k, going from `#NUM!` to the right output in 15 digits, gives a 46 MB report with lines of 5,300 characters.

**2. A small NEGBINOM.INV with an output that's far too high takes minutes to check.** That's what a product gives if its search runs on to a cap.

    answerkey generate NEGBINOM.INV --rounds 50 | sed '2,$s/$/1000000/' > capped.csv
    answerkey check capped.csv

- Right: 579 failures in about a second. The cases are of the default size, and with outputs of 1000000000 the same file takes 0.3 s. README.md warns of slow causes only for evident answers.
- Seen: the right verdicts, after 151 s on four cores. The one row `"NEGBINOM.INV(3,0.3,0.5)",3000000`, whose answer is 6, takes 4 s to be called `unexplained`.

**3. An error that begins with a letter outside ASCII isn't read.** This one is minor.

    printf 'formula,output\nFACT(-1),#ЧИСЛО!\n' | answerkey check -

- Right: a pass, as for the German `#ZAHL!`. This is the Russian `#NUM!`. NOTES.md says that `#` and a letter is an error, and README.md that a translation counts as any other error.
- Seen: the row isn't checked, as it "isn't a number or an error", and the exit code is 2. The Spanish `#¡NUM!` is refused too, which NOTES.md allows.

### Known gaps, for the owner to decide

Each was tried, and does what README.md or NOTES.md says.

- **`--doubles` still fails an inverse that's one away from the answer as typed** (the open question in NOTES.md). A product that's perfect for the stored arguments fails 39 of the 234 cases of `generate BINOM.INV --rounds 20`. It can also hide a new bug. For BINOM.INV(3,0.8,0.488), 2 is right as typed and 3 as stored. If the output goes from 3 to 1, which is wrong for both, `compare --doubles` says `still_failing` and exits with 0. By the ticket's rule alone, it would be `broken`.
- **An error that means that the function never ran can pass for invalid arguments.** `#NOM?`, `#NAME` with no `?`, `#ERROR!` and even `#todo` all pass for FACT(-1).
- **Above 2^53, the verdict on a count depends on how it's exported.** The double nearest to FACT(23) passes as 2.5852016738884978E+22. With all its digits, which is how README.md says to export, it's 25852016738884978212864 and fails, with `--doubles` too.

### What was tried

- 40,000 random rows, for all 21 functions, against a separate Python model, at three tolerances, with and without `--doubles`. They had ratios, -0, fractional counts, subnormal and overflowing arguments, and invalid ones. Every answer and verdict agreed.
- About 29,000 generated cases: each tail's and count's range, each jump's two sides, and checking `answer` and `answer_from_doubles` as outputs. `--size` went from 100 to a million.
- CSV with a byte order mark, CRLF, a lone CR, line breaks in cells, blank rows, a repeated header, repeated column names and control characters. Also a file cut short, a link, the program's own output as input, a full disk and a closed pipe.
- Up to twenty million trials, FACT(5000000), outputs such as 1E-40000000, and the largest `--digits`, `--tolerance` and `--size`. The times were about what README.md says.
- README.md's list of what's proved, against the claims. It read as if 0 never passes for a chance above 0, and an inverse only passes if it's exact, with `--doubles` too. Neither holds there, as the ticket wants: BINOM.INV(100,0.5,0.99999999999999999) is 90, and 100 passes. It also called all of `check --csv`'s results proved, though no claim covers the `cause` column. README.md now says so.
