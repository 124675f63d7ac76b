#!/bin/sh
# Runs large inputs through the built program, $PROGRAM. It runs in an empty folder.
set -e

expect_answer() {
  got=$("$PROGRAM" answer "$1")
  [ "$got" = "$2" ] || { echo "$1: expected $2, but got $got"; exit 1; }
}

# These answers follow from symmetry, and each is a sum of up to half a million terms.
expect_answer 'BINOM.DIST(500000,1000001,0.5,TRUE)' 0.5
expect_answer 'BINOM.INV(1000001,0.5,0.5)' 500000
expect_answer 'BINOM.INV(1000001,0.5,0.5000000000000000000000000000001)' 500001
expect_answer 'NEGBINOM.DIST(199999,200000,0.5,TRUE)' 0.5
expect_answer 'HYPGEOM.DIST(50000,100001,500000000,1000000000,TRUE)' 0.5

# Ten million trials need numbers of under 40 million digits here, which --max-work allows.
expect_answer 'BINOM.DIST(5000000,10000001,0.5,TRUE)' 0.5
expect_answer 'BINOM.INV(10000001,0.5,0.5)' 5000000

# 100,000! has 456,574 digits, and then there's a newline.
[ "$("$PROGRAM" answer 'FACT(100000)' | wc -c)" -eq 456575 ]

{ echo formula,output; yes '"BINOM.DIST(50,101,0.5,TRUE)",0.5' | head -n 100000; } > many.csv
"$PROGRAM" check many.csv > report
grep -q '^100,000 cases: 100,000 passed' report

# Two releases of 100,000 rows are compared at once, in opposite orders or with one formula repeated.
{ echo formula,output; seq 100000 | sed 's/.*/"COMBIN(&,1)",&/'; } > rising.csv
{ echo formula,output; seq 100000 -1 1 | sed 's/.*/=combin(&.0;1),&/'; } > falling.csv
timeout 60 "$PROGRAM" compare rising.csv falling.csv > report
grep -q '^100,000 cases: 100,000 still passing\.' report
{ echo formula,output; yes 'FACT(3),7' | head -n 100000; } > repeats.csv
timeout 60 "$PROGRAM" compare repeats.csv - < repeats.csv > report
grep -q '^100,000 cases: 100,000 still failing\.' report

# One answer of half a million digits doesn't lengthen the report's other lines.
{ echo formula,output; seq 5000 | sed 's/.*/"COMBIN(&,1)",#NUM!/'
  echo '"BINOM.DIST(999999,1000000,0.3,TRUE)",#NUM!'; } > errors.csv
{ head -n 5001 rising.csv; echo '"BINOM.DIST(999999,1000000,0.3,TRUE)",1'; } > fixed.csv
"$PROGRAM" compare errors.csv fixed.csv | head -c 1000000 > report
[ "$(wc -c < report)" -lt 400000 ]
grep -q '^5002  BINOM.DIST(999999,1000000,0.3,TRUE)  #NUM!  1     1       -$' report

# With --doubles, 100,000 rows each need a second answer.
{ echo formula,output; yes '"BINOM.DIST(0,1,0.999999999,FALSE)",9.99999971718069E-10' | head -n 100000; } > stored.csv
timeout 60 "$PROGRAM" check stored.csv --doubles > report
grep -q '^100,000 cases: 100,000 passed' report
timeout 60 "$PROGRAM" compare stored.csv stored.csv --doubles > report
grep -q '^100,000 cases: 100,000 still passing\.' report

# The answer for a million trials with a stored chance needs numbers of 16 million digits.
printf 'formula,output\n"NEGBINOM.DIST(0,1E6,0.9999,FALSE)",3.70152078579339E-44\n' > long.csv
"$PROGRAM" check long.csv --doubles --csv | grep -q ',10,pass,$'
"$PROGRAM" --max-work 10 check long.csv --doubles --csv | grep -q ',10,fail,lost_precision$'

# With a higher --max-work, a case that was refused is answered. 2^4,000,000 has 1,204,120 digits.
[ "$("$PROGRAM" --max-work 2 answer 'PERMUTATIONA(2,4000000)' | wc -c)" -eq 1204121 ]

# The cause of a wrong inverse at a target of 0 takes no work, however much is allowed.
printf 'formula,output\n"BINOM.INV(5E9,0.3,0)",1\n' \
  | timeout 10 "$PROGRAM" --max-work 1000000 check - --csv | grep -q ',0,0,fail,off_by_one$'

# A product whose search runs on to its cap is checked in a moment.
"$PROGRAM" generate NEGBINOM.INV | sed '2,$s/$/1000000/' > capped.csv
timeout 10 "$PROGRAM" check capped.csv | grep -q '^[0-9]* cases: 0 passed, [0-9]* failed\.'

# Output that's lost mustn't look like a pass.
if [ -w /dev/full ]; then
  code=0
  printf 'formula,output\nFACT(3),6\n' | "$PROGRAM" check - > /dev/full 2> complaint || code=$?
  [ "$code" -eq 3 ]
  grep -q 'the output is incomplete' complaint
fi

# With no names, generate covers the standard functions and no others.
"$PROGRAM" generate --size 100 --rounds 1 > hard.csv
names=$(tail -n +2 hard.csv | tr -d '"' | cut -d '(' -f 1 | uniq | tr '\n' ' ')
[ "$names" = "FACT FACTDOUBLE COMBIN COMBINA PERMUT PERMUTATIONA MULTINOMIAL BINOM.DIST \
BINOM.DIST.RANGE BINOM.INV NEGBINOM.DIST HYPGEOM.DIST " ]
