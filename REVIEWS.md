# Reviews

## 2027-01-09, after `--doubles`

No wrong answer, verdict or exit code was found. There are three bugs, none of which changes a pass or a failure.

### Bugs, worst first

**1. One long answer makes `compare`'s report gigabytes long.**

    { echo formula,output; seq 5000 | sed 's/.*/"COMBIN(&,1)",#NUM!/'
      echo '"BINOM.DIST(999999,1000000,0.3,TRUE)",#NUM!'; } > old.csv
    { echo formula,output; seq 5000 | sed 's/.*/"COMBIN(&,1)",&/'
      echo '"BINOM.DIST(999999,1000000,0.3,TRUE)",1'; } > new.csv
    answerkey compare old.csv new.csv | wc -cL

- Right: a readable list of 5,001 fixed cases. With a short answer in the last row, the report is 225 KB and takes 13 MB of memory. NOTES.md allows one answer to be long, but even with it in full, `--csv` is just 808 KB.
- Seen: a report of 2.6 GB, which took 5 GB of memory and 18 s. Every line under "Fixed" is padded to about 523,000 characters.
- It needs no extreme case, only a fixed row whose output is rightly 1. BINOM.DIST(k,10000,0.3,TRUE) for every k, going from `#NUM!` to the right output in 15 digits, gives a 46 MB report with lines of 5,300 characters.

**2. A small NEGBINOM.INV with an output that's far too high takes minutes to check.** That's what a product gives if its search runs on to a cap.

    answerkey generate NEGBINOM.INV --rounds 50 | sed '2,$s/$/1000000/' > capped.csv
    answerkey check capped.csv

- Right: 579 failures in about a second. The cases are of the default size, and with outputs of 1000000000 the same file takes 0.3 s. README.md warns of slow causes only for evident answers.
- Seen: the right verdicts, after 151 s on four cores. The one row `"NEGBINOM.INV(3,0.3,0.5)",3000000`, whose answer is 6, takes 4 s to be called `unexplained`.

**3. An error that begins with a letter outside ASCII isn't read.** This one is minor.

    printf 'formula,output\nFACT(-1),#ЧИСЛО!\n' | answerkey check -

- Right: a pass, as for the German `#ZAHL!`. This is the Russian `#NUM!`. NOTES.md says that `#` and a letter is an error, and README.md that a translation counts as any other error.
- Seen: the row isn't checked, as it "isn't a number or an error", and the exit code is 2. The Spanish `#¡NUM!` is refused too, which NOTES.md allows.

### Known gaps, for the owner to decide

Each was tried, and does what README.md or NOTES.md says.

- **`--doubles` still fails an inverse that's one away from the answer as typed** (the open question in NOTES.md). A product that's perfect for the stored arguments fails 39 of the 234 cases of `generate BINOM.INV --rounds 20`. It can also hide a new bug. For BINOM.INV(3,0.8,0.488), 2 is right as typed and 3 as stored. If the output goes from 3 to 1, which is wrong for both, `compare --doubles` says `still_failing` and exits with 0. By the ticket's rule alone, it would be `broken`.
- **An error that means that the function never ran can pass for invalid arguments.** `#NOM?`, `#NAME` with no `?`, `#ERROR!` and even `#todo` all pass for FACT(-1).
- **Above 2^53, the verdict on a count depends on how it's exported.** The double nearest to FACT(23) passes as 2.5852016738884978E+22. With all its digits, which is how README.md says to export, it's 25852016738884978212864 and fails, with `--doubles` too.

### What was tried

- 40,000 random rows, for all 21 functions, against a separate Python model, at three tolerances, with and without `--doubles`. They had ratios, -0, fractional counts, subnormal and overflowing arguments, and invalid ones. Every answer and verdict agreed.
- About 29,000 generated cases: each tail's and count's range, each jump's two sides, and checking `answer` and `answer_from_doubles` as outputs. `--size` went from 100 to a million.
- CSV with a byte order mark, CRLF, a lone CR, line breaks in cells, blank rows, a repeated header, repeated column names and control characters. Also a file cut short, a link, the program's own output as input, a full disk and a closed pipe.
- Up to twenty million trials, FACT(5000000), outputs such as 1E-40000000, and the largest `--digits`, `--tolerance` and `--size`. The times were about what README.md says.
- README.md's list of what's proved, against the claims. It read as if 0 never passes for a chance above 0, and an inverse only passes if it's exact, with `--doubles` too. Neither holds there, as the ticket wants: BINOM.INV(100,0.5,0.99999999999999999) is 90, and 100 passes. It also called all of `check --csv`'s results proved, though no claim covers the `cause` column. README.md now says so.
