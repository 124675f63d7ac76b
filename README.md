# answerkey

Exact reference answers for a spreadsheet's counting and discrete probability functions. It reads decimals exactly, works in fractions and rounds once, to print. It also grades a product's outputs in correct digits, groups the failures by likely cause, shows what got worse between two releases, and generates cases where rounding could change the result.

Build it with `stet release -o out/answerkey`, and put out/ on your PATH.

## Get an answer

    $ answerkey answer 'BINOM.DIST(0,2000,0.5,TRUE)' 'BINOM.INV(3,0.8,0.488)'
    8.7098098162172167E-603
    2
    $ answerkey answer --fraction 'HYPGEOM.DIST(1,4,8,20,FALSE)'
    352/969

A chance has 17 significant digits, or `--digits N`, and a tie rounds to even. A whole number is printed in full. `answerkey key FILE` prints a CSV file that has a `formula` column with an `answer` column added. `-` is standard input.

## Check a product

Give it a CSV file with `formula` and `output` columns. Export the outputs with all their digits.

    $ cat cases.csv
    formula,output
    "COMBIN(100,50)",1.00891344545564E+29
    "BINOM.INV(10,0.5,0.171875)",4
    "BINOM.DIST.RANGE(100,0.3,90,100)",0
    $ answerkey check cases.csv
    3 cases: 1 passed, 2 failed. The tolerance is 12 correct digits.

    function          checked  failed  fewest digits
    COMBIN                  1       0             14
    BINOM.DIST.RANGE        1       1              0
    BINOM.INV               1       1              0

    Missed tie: 1 failure
    The cumulative chance equals the target, and the inverse went past it. Look for > in place of >=.
    line  formula                     output  answer  digits
       3  BINOM.INV(10,0.5,0.171875)  4       3            0

    Cancellation: 1 failure
    A small chance seems to come from subtracting two that are near 1.
    line  formula                           output  answer                  digits
       4  BINOM.DIST.RANGE(100,0.3,90,100)  0       4.4774821149017187E-36       0

- An output has *d* correct digits if its error is at most 10^-*d* of the answer. So a perfect output that's shown to 15 digits may have 14. A chance passes with 12, or `--tolerance N`.
- An inverse has to be exact, and so does a counting function's answer. The one exception is a counting function's answer above 2^53 whose output stops short of its units digit, as COMBIN's does above. That's held to the tolerance, and still fails if it's off by one.
- Where the arguments are invalid, the answer is `#NUM!`, and any error but `#NAME?` passes.
- `#NAME?` means that the product never ran the function, so it always fails, with 0 correct digits, as an unknown function. Only that spelling is known, in either case and with any spaces around it. A translation such as `#NOM?` counts as any other error, and so passes for invalid arguments.
- In the report's lists, and in `compare`'s, a cell of more than 80 characters doesn't widen its column. It's printed in full, and pushes only the rest of its own line along.
- `--csv` prints every case, with its `answer`, `correct_digits`, `verdict` and `cause`.
- A cause is a guess, and never changes a verdict. [src/causes.stet](src/causes.stet) lists them.
- An output at or near 0 or 1 can fit several causes. If one other than 0 fits more than one of `wrong_tail`, `cumulative_flag` and `boundary`, it gets the first of those whose value it's within the tolerance of, or else the first that it fits roughly. An output of 0 is never called the wrong tail.
- A failure only gets the cause `input_rounding` if its output would pass against the answer for the arguments stored as doubles, at the same tolerance.

The exit code is 0 if all is well, 1 if an output failed, 2 if any input couldn't be read or computed, and 3 if output was lost, or 141 if its reader went away.

## Allow for arguments that are stored as doubles

Most products store each argument as a double before any function sees it, and no change to the function can win back the digits that are lost there. Give `check` or `compare` the option `--doubles` when you're judging such a product's functions. Leave it off to see how far its outputs are from what the user typed, or if it stores decimals.

    $ cat stored.csv
    formula,output
    "BINOM.DIST(0,1,0.999999999,FALSE)",9.99999971718069E-10
    $ answerkey check stored.csv --doubles
    1 case: 1 passed, 0 failed. The tolerance is 12 correct digits, for the arguments as typed or as doubles.

    function    checked  failed  fewest digits
    BINOM.DIST        1       0              7

With it, an output also passes if it would pass, by the rules above and at the same tolerance, against the exact answer for the stored arguments.
- Each argument is stored as the nearest double, with a tie to even. A ratio is stored as one value. If an argument is too large for a double, the stored arguments are invalid.
- The answer and the correct digits that are shown are still those of the formula as typed, so a pass may have few digits, or none. A pass has no cause, and a failure keeps the one that it had.
- **A count or an inverse that's one away from the answer as typed still fails,** even if it's right for the stored arguments. That's usual for an inverse near a jump. Its cause is `input_rounding`.
- If the answer for the stored arguments is over `--max-work`, the row is graded as it is without the option. A stored chance such as 0.3 has about 16 digits, so that limit comes sooner than it does for the formula as typed.

## Compare two releases

A sound product fails some hard cases, so a new bug can hide among the known failures. `compare OLD NEW` grades two files as `check` does, and shows what changed. One of them may be `-`.

    $ cat last.csv
    formula,output
    "BINOM.INV(10,0.5,0.171875)",3
    "BINOM.DIST(1,3,0.5,FALSE)",0.37500001
    FACT(171),#NUM!
    "COMBIN(10,3)",120
    $ cat next.csv
    formula,output
    FACT(171),#NUM!
    "COMBIN(10,3)",120
    "BINOM.INV(10,0.5,0.171875)",4
    "BINOM.DIST(1,3,0.5,FALSE)",0.625
    $ answerkey compare last.csv next.csv
    4 cases: 1 broken, 1 worse, 1 still failing, 1 still passing. The tolerance is 12 correct digits.

    Broken: 1 case
    line  formula                     old  new  answer  cause
       4  BINOM.INV(10,0.5,0.171875)  3    4    3       missed_tie

    Worse: 1 case
    line  formula                    old         new    answer  cause
       5  BINOM.DIST(1,3,0.5,FALSE)  0.37500001  0.625  0.375   wrong_tail

An old row and a new row are one case if they call the same function name with arguments of equal value, wherever they are in their files. So `=binom.inv(10; 1/2; 0.30)` pairs with `BINOM.INV(10,0.5,0.3)`, but not with `CRITBINOM(10,0.5,0.3)` or `BINOM.INV(10.5,0.5,0.3)`. Repeats pair in order, first with first. A row with no partner, or whose formula can't be read, is a case alone.

| Change | Old | New |
|-|-|-|
| `broken` | passes | fails |
| `worse` | fails | a worse failure |
| `missing` | passes or fails | no row |
| `added_failing` | no row | fails |
| `fixed` | fails | passes |
| `better` | a worse failure | fails |
| `added_passing` | no row | passes |
| `still_failing` | fails | fails, and neither is worse |
| `still_passing` | passes | passes |

A case with a row that couldn't be checked is `not_checked`, and standard error gives that row's file, line and reason. Of two failures, the first rule that applies says which is worse, if either is:
1. If just one is `#NAME?`, that one.
2. If either is an error, or the arguments are invalid, the one with fewer correct digits.
3. For an inverse, the one that's further from the answer.
4. Otherwise, one that's at least ten times as far from the exact answer as the other.

The report counts every change, and lists the cases of the first six. If the row that's shown passes, and its answer is a chance of more than 40 characters, the report rounds the exact answer to 17 digits. `--csv` prints every case instead, with its `formula`, `old_line`, `new_line`, `old_output`, `new_output`, `answer`, `old_digits`, `new_digits`, `change` and `cause`. Cases come in NEW's order, followed by those that only OLD has, in its order. The formula, the answer and the report's line are the new row's, or the old one's if there's no new row. The cause is always the new row's. `--tolerance N` and `--doubles` apply to both files. Two failures are always ranked against the answer as typed.

The exit code is 2 if any case isn't checked. Otherwise it's 1 if any is `broken`, `worse`, `missing` or `added_failing`, and else 0. If a file can't be read or has no cases, nothing is printed, and the code is 2. Lost output gives 3 or 141, as it does for `check`.

Comparing takes about as long as checking both files, plus up to a fifth of a second for each 100,000 cases. Very long arguments add more, since they're put in lowest terms: about half a second for one that's written with 300,000 digits, and that grows with the square of its length.

## Generate hard cases

    answerkey generate > hard.csv
    answerkey generate BINOM.INV HYPGEOM.INV --size 5000 --rounds 20 --seed 7 > inverses.csv

Fill in the empty `output` column from your product, and check the file. The `kind` column says why each case is hard:

| Kind | The case |
|-|-|
| `below_jump`, `on_jump`, `above_jump` | An inverse, with 15-digit targets around a point where its answer jumps |
| `lower_tail`, `upper_tail` | A chance between 1E-300 and 1E-6 |
| `near_certain` | Trials whose chance is so near 1 that a double blurs it |
| `within_2_53`, `past_2_53`, `near_overflow` | A count at the end of a double's exact whole numbers, or of its range |

`answer_from_doubles` is filled in where merely storing the arguments as doubles changes the answer enough to fail. A product that works in doubles can be expected to fail those cases. `--doubles` passes them, unless they're off by one.

## Functions

| Counting | Repeated trials | Draws without replacement |
|-|-|-|
| FACT(n) | BINOM.DIST(k, trials, p, cumulative) | HYPGEOM.DIST(k, draws, marked, population, cumulative) |
| FACTDOUBLE(n) | BINOM.DIST.RANGE(trials, p, low, [high]) | HYPGEOM.DIST.RT(k, draws, marked, population) † |
| COMBIN(n, k) | BINOM.DIST.RT(k, trials, p) † | HYPGEOM.INV(draws, marked, population, target) † |
| COMBINA(n, k) | BINOM.INV(trials, p, target) | |
| PERMUT(n, k) | NEGBINOM.DIST(failures, successes, p, cumulative) | |
| PERMUTATIONA(n, k) | NEGBINOM.DIST.RT(failures, successes, p) † | |
| MULTINOMIAL(a, b, …) | NEGBINOM.INV(successes, p, target) † | |

The older BINOMDIST, CRITBINOM, NEGBINOMDIST and HYPGEOMDIST work too. The usual spreadsheets lack those marked †, and `generate` only makes cases for them, or for an older name, if you name them. `.RT` is the chance of *more than* the count. An inverse is the smallest count whose cumulative chance reaches the target.

An argument is a decimal, a ratio such as 1/6, TRUE or FALSE. A count's fraction is dropped. These are invalid:
- a negative count, or a p or a target outside 0 to 1;
- choosing more than there are, counting more successes than trials or draws, more draws or marked items than the population, or low above high;
- COMBINA(0, k) unless k is 0;
- a negative binomial with 0 successes or a p of 0, and its inverse at 1 unless p is 1.

Any other count that can't happen has a chance of 0.

Some answers are evident, and come at once, however large the counts and whatever `--max-work` is:
- Invalid arguments give `#NUM!`.
- A valid inverse is 0 at a target of 0, and the largest count that can happen at a target of 1.
- A chance is 1 if it takes in every count that can happen, and 0 if it takes in none.

If the output for such a case is wrong, guessing its cause can take as much work as `--max-work` allows. An argument that's itself too long to hold, such as 1E999999999, is refused.

Checking an inverse whose output is far too high takes two or three times as long as finding its answer. Other failures can take ten times as long, mostly to find the answer for the stored arguments.

A million trials take about a second, and ten million about ten. Any other case that needs numbers of more than roughly 50 million digits is reported and left out, unless you raise `--max-work`. That goes by the numbers on the way, however short the answer is: chances are built up from the lowest count, so at ten million trials the limit is a count of about six million. `--fraction` takes about half a minute for a million trials, or minutes if the chance has many digits, and its time grows with the square of their number.

## What's proved, and what's only tested

The proofs cover every case that gets an answer or a verdict, at any size. They don't show that a case can be read, or that the program never panics. Only an evident answer is proved never to be refused as too large. They take the claims of Stet's own libraries as given.

Proved:
- **Reading.** A decimal is read as exactly the number that it spells. A formula's arguments are the decimals, ratios, TRUE and FALSE that were typed, in order, and an output is the number or the error in its cell.
- **Answers.** Each function gives the exact value of its textbook definition: a count of ways, one count's chance, a cumulative chance, a right tail or a range. The answer is `#NUM!` just for the invalid arguments that are listed above.
- **Inverses.** An inverse is the smallest count whose cumulative chance reaches the target. That's the same cumulative chance that the program gives for the count.
- **Evident answers.** Once its formula has been read, a case with an evident answer is never refused as too large, and `check` gives it a verdict if its output can be read. Its answer meets the same definitions as any other.
- **Printing.** A chance's text spells the exact answer rounded once, with a tie to even, to the digits that were asked for. With `--fraction` it's equal to the answer. `answer` and `key` print a whole number in full. A passing row's long chance is shortened by rounding the exact answer once, to 17 digits. That `compare`'s report shows that text is only tested.
- **Correct digits.** An output's count of correct digits is exact.
- **Verdicts without `--doubles`.** A chance passes exactly when it's within the tolerance, so 0 never passes for a chance above 0. An inverse passes just if it's exact. So does a count of ways, but for the exception above 2^53 that's given under "Check a product".
- **Verdicts with `--doubles`.** Every output that passes without it still passes. The only others that pass are those that are right for the stored arguments' exact answer, as described above, and skipping that answer for an inverse that's far too high never loses a pass. So 0 may pass for a tiny chance, and an inverse may pass though it's far from the answer as typed. The option doesn't change which rows are checked, an answer, a count of correct digits, or the cause of a row that still fails. Finding the nearest double is only tested.
- **What always fails,** with or without `--doubles`. A count or an inverse fails if it's written as one above or below the answer as typed. An output that stops short of its units digit can hide such an error. `#NAME?` fails, with 0 correct digits and the cause `unknown_function`.
- **Blaming the doubles.** With or without `--doubles`, a failure only gets the cause `input_rounding` if its output would pass against the stored arguments' exact answer. That such a failure does get it is only tested.
- **Rows.** Once a file has been split into cells, `check` grades each row's output against that row's formula, with the `--tolerance` and `--doubles` that were given. `key` puts the answer in that row, and `check --csv` the answer, the correct digits and the verdict. Both keep its other cells. `answer` gives each formula its own line.
- **Exit codes.** `check` exits with 0 only if there are cases and each one passed, and with 1 only if all were checked and one failed. `answer` and `key` exit with 0 only if they answered everything. In each case the whole output was printed.
- **Comparing.** Once the files have been split into cells, every row of either is in exactly one case, with just what `check` finds in it. Rows only pair if they have the same function and arguments of equal value. They always pair if those are the same in lowest terms, with repeats in order. The cases come in the order that's given above, and each has the change that the rules give it. Swapping the files gives the same cases, with `broken` and `fixed` swapped, and `worse` and `better`.
- **A comparison's exit code.** Once both files have been accepted, it's the code that's described above. It's 0 only if every old row has a partner, which passes if the old row did. With 0 or 1, the whole output was printed.
- **Jumps.** Of the targets that `generate` picks for a jump, one is strictly below a count's cumulative chance, and one is strictly above it. If there's a third, it's exactly on it. Writing them into formulas, with their kinds, is only tested.

The claims compare the code with three definitions, which are the files to read if you doubt them: [src/notation.stet](src/notation.stet) for decimals, [src/textbook.stet](src/textbook.stet) for the distributions and [src/meaning.stet](src/meaning.stet) for the functions.

Checked as the program runs:
- Putting a fraction in lowest terms, as is done for `--fraction`, for a trial's chance and to pair rows, uses a library's gcd that isn't proved. The program panics if that doesn't divide both numbers, so it can't change a value.
- `generate` only keeps a jump after finding that the answers on either side of it are one apart.

Only tested:
- that formulas can be read, that evident answers come at once, how long an inverse takes to check, that other valid cases are accepted, and where `--max-work` stops, which is compared with the lengths of the numbers that are really made;
- reading a CSV file, splitting it into rows and cells, its line numbers, and writing it back;
- the command line, and the table of each function's name and number of arguments;
- the report's counts, tables and groups, though the grades that it's given are proved;
- that equal arguments have the same lowest terms, and so pair. If they didn't, the old row would be `missing`, and the run would fail;
- which files `compare` accepts, its messages, and how its report and its CSV show the cases;
- a number's layout, such as when it has an exponent, and that a fraction has no common factor left;
- which double is nearest to an argument, and whether it's too large for one, since a library that isn't proved works those out;
- the causes, but for what's said above of `unknown_function` and `input_rounding`, filling in the `cause` column, and `answer_from_doubles`;
- writing generated cases out, and that each is hard in the way that its kind says. A generated formula's answer is proved like any other.

Small distributions are compared with a list of every outcome. test/reference.py has a separate implementation in Python, for a grid of small formulas, generated cases for every function, evident cases with huge counts, the report on 5,000 mixed rows at four tolerances, `--doubles` on generated cases and around ties between doubles of every size, and a comparison of two mixed releases in both directions.
