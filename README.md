# answerkey

answerkey is for a team that maintains a spreadsheet's counting and discrete probability functions, and needs answers that it can trust more than another spreadsheet's. It reads decimals exactly, works in fractions and rounds only once, to print. It generates cases where rounding could change the result, grades your product's outputs for them, and groups the failures by their likely cause.

Build it with `stet release -o out/answerkey`, and put out/ on your PATH. Every command has `--help`, and [NOTES.md](NOTES.md) has the finer rules.

## Check a product

**First, generate some hard cases.** This makes five for one function, and the `kind` column says why each is hard. A plain `answerkey generate` covers all the standard functions.

    $ answerkey generate BINOM.DIST.RANGE --rounds 1 --size 100 > cases.csv
    $ cat cases.csv
    formula,kind,answer,answer_from_doubles,output
    "BINOM.DIST.RANGE(78,0.84,0,40)",lower_tail,1.7569538436731334E-11,,
    "BINOM.DIST.RANGE(95,0.54,0,0)",lower_tail,9.1620785272366026E-33,,
    "BINOM.DIST.RANGE(67,0.11,32,67)",upper_tail,5.5110532301064085E-14,,
    "BINOM.DIST.RANGE(77,0.28,77,77)",upper_tail,2.6987857810871449E-43,,
    "BINOM.DIST.RANGE(39,0.999999999,0,37)",near_certain,7.4099998172200025E-16,7.4099993980817996E-16,

**Next, fill in the `output` column** with what your product gives for each formula, without rounding it. You can add cases of your own, since only the `formula` and `output` columns are needed. Here we paste in five made-up outputs, after an empty line for the header.

    $ printf '%s\n' '' 1.75695384367313E-11 9.1620785272366E-33 5.51780843238703E-14 0 7.4099993980818E-16 > outputs.txt
    $ paste -d '\0' cases.csv outputs.txt > filled.csv

**Then check the file.**

    $ answerkey check filled.csv
    5 cases: 2 passed, 3 failed. The tolerance is 12 correct digits.

    function          checked  failed  fewest digits
    BINOM.DIST.RANGE        5       3              0

    Cancellation: 2 failures
    A small chance seems to come from subtracting two that are near 1.
    line  formula                          output                answer                  digits
       4  BINOM.DIST.RANGE(67,0.11,32,67)  5.51780843238703E-14  5.5110532301064085E-14       2
       5  BINOM.DIST.RANGE(77,0.28,77,77)  0                     2.6987857810871449E-43       0

    Inputs rounded to doubles: 1 failure
    The output is right for the doubles that are nearest to the arguments.
    line  formula                                output               answer                  digits
       6  BINOM.DIST.RANGE(39,0.999999999,0,37)  7.4099993980818E-16  7.4099998172200025E-16       7

A cause is a guess, and never changes a verdict. With `--csv`, you get every case with its answer, correct digits, verdict and cause. The exit code is 0 if all is well, 1 if an output failed, and 2 if any input couldn't be read or computed.

### What passes

- An output has *d* correct digits if its error is at most 10^-*d* of the answer. A chance passes with 12 of them, or as many as `--tolerance` says.
- A whole number has to be exact. The one exception is a counting function's answer above 2^53 whose output stops short of its units digit. That's held to the tolerance, but still fails if it's off by one.
- Where the arguments are invalid, the answer is `#NUM!`, and any error passes except `#NAME?`, which means that the product never ran the function.

Most products store each argument as a double before any function sees it, and no change to the function can win back the digits that are lost there. With `--doubles`, an output also passes if it's right for the stored arguments, as the one on line 6 is. A whole number that's one away from the answer as typed still fails.

### Limits

- An error that starts with `#` needs a letter from A to Z next. So `#ZAHL!` is an error, and a row with `#ЧИСЛО!` isn't checked.
- A counting function's output above 2^53 should be exported with an exponent. The double nearest to FACT(23) passes as 2.5852016738884978E+22, and fails when it's written out as 25852016738884978212864.
- A million trials take about a second, and ten million about ten. A case that needs numbers of more than roughly 50 million digits is reported and left out, unless you raise `--max-work`.

## Compare two releases

A sound product fails some hard cases, so a new bug can hide among the known failures. `compare` grades two files as `check` does, pairs their rows by formula, and shows what changed. Here the next release has a new bug.

    $ sed 's/,9.1620785272366E-33$/,0/' filled.csv > next.csv
    $ answerkey compare filled.csv next.csv
    5 cases: 1 broken, 3 still failing, 1 still passing. The tolerance is 12 correct digits.

    Broken: 1 case
    line  formula                        old                  new  answer                  cause
       3  BINOM.DIST.RANGE(95,0.54,0,0)  9.1620785272366E-33  0    9.1620785272366026E-33  cancellation

It exits with 2 if any case can't be checked. Otherwise it exits with 1 if a case broke, got worse, went missing or was added and fails, and else with 0.

## Get an answer

    $ answerkey answer 'BINOM.DIST(0,2000,0.5,TRUE)' 'BINOM.INV(3,0.8,0.488)'
    8.7098098162172167E-603
    2
    $ answerkey answer --fraction 'HYPGEOM.DIST(1,4,8,20,FALSE)'
    352/969

A chance has 17 significant digits, or as many as `--digits` says, and a whole number is printed in full. `answerkey key FILE` adds an `answer` column to a CSV file of formulas. Any command reads standard input for a file named `-`.

## Functions

| Counting | Repeated trials | Draws without replacement |
|-|-|-|
| FACT(n) | BINOM.DIST(k, trials, p, cumulative) | HYPGEOM.DIST(k, draws, marked, population, cumulative) |
| FACTDOUBLE(n) | BINOM.DIST.RANGE(trials, p, low, [high]) | HYPGEOM.DIST.RT(k, draws, marked, population) † |
| COMBIN(n, k) | BINOM.DIST.RT(k, trials, p) † | HYPGEOM.INV(draws, marked, population, target) † |
| COMBINA(n, k) | BINOM.INV(trials, p, target) | |
| PERMUT(n, k) | NEGBINOM.DIST(failures, successes, p, cumulative) | |
| PERMUTATIONA(n, k) | NEGBINOM.DIST.RT(failures, successes, p) † | |
| MULTINOMIAL(a, b, …) | NEGBINOM.INV(successes, p, target) † | |

The usual spreadsheets lack those marked †. The older BINOMDIST, CRITBINOM, NEGBINOMDIST and HYPGEOMDIST work too. `.RT` is the chance of *more than* the count, and an inverse is the smallest count whose cumulative chance reaches the target. An argument is a decimal, a ratio such as 1/6, TRUE or FALSE.

## What's proved, and what's only tested

These things are proved, for cases of any size:
- **Answers are exact.** A formula's arguments are read as just the numbers that were typed, and each function gives the value of its textbook definition. The answer is `#NUM!` just for invalid arguments. It's printed exactly, or rounded once.
- **Evident answers are never refused as too large,** once the formula has been read. Those are `#NUM!`, a chance of 0 or 1, and an inverse at a target of 0 or 1.
- **Verdicts follow the rules under "What passes",** and the count of correct digits is exact. A whole number that's written as one away from the answer always fails. So does `#NAME?`, with the cause `unknown_function`.
- **`--doubles` only adds passes,** and adds just those that are described there, unless the stored arguments' answer is over `--max-work`. It changes no answer, no count of digits and no remaining failure's cause. A failure is only blamed on the doubles if it's right for the stored arguments.
- **Each row gets its own result.** Once a file has been split into cells, each output is graded against its own row's formula, with the options that were given. `key` puts the answer in that row, and `check --csv` adds the correct digits and the verdict. Both keep its other cells.
- **A comparison loses no row.** Each is in exactly one case, with the grade that `check` gives it and the change that NOTES.md describes. Rows only pair if they have the same function and equal arguments. Swapping the files swaps broken with fixed, and worse with better.
- **Exit codes can be trusted.** `check` exits with 0 only if there are cases and all of them passed, `answer` and `key` only if they answered everything, and `compare` only if no case has gone or begun to fail. With 0 or 1, the whole output was printed.
- **The targets that `generate` picks around a jump** are strictly on either side of it, and any third one is exactly on it.

The proofs compare the code with three definitions, which are the files to read if you doubt them: [src/notation.stet](src/notation.stet) for decimals, [src/textbook.stet](src/textbook.stet) for the distributions and [src/meaning.stet](src/meaning.stet) for the functions. They take the claims of Stet's own libraries as given. They don't show that a case can be read, that it gets an answer unless that's evident, or that the program never panics.

Two things are checked as the program runs. It panics if putting a fraction in lowest terms would change its value, and `generate` only keeps a jump if the answers on either side of it are one apart.

The rest is only tested:
- The tests show that valid formulas are accepted under their names, where `--max-work` stops, and how long things take.
- They cover the command line, reading and writing CSV, the messages, a number's layout, and what the reports and `compare --csv` show.
- They cover finding the double nearest to an argument, and that equal arguments have the same lowest terms, and so pair.
- They cover all else about the causes, the `answer_from_doubles` column, and that each generated case is written out right and is hard in the way that its kind says.

Small distributions are compared with a list of every outcome, and [test/reference.py](test/reference.py) compares the built program with a separate implementation in Python. Run `stet prove --thorough` for the proofs, and `stet test --thorough --scripts` for the tests.
