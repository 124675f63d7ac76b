#!/usr/bin/env python3
"""Compares the built program with the textbook formulas, in Python's own exact arithmetic."""
import csv
import decimal
import io
import itertools
import math
import os
import random
import re
import subprocess
import sys
from fractions import Fraction
from math import comb

sys.set_int_max_str_digits(0)


def printed_by(*arguments, input=None, exit_code=0, timeout=None):
    done = subprocess.run(
        [os.environ["PROGRAM"], *arguments],
        input=input,
        capture_output=True,
        text=True,
        timeout=timeout,
    )
    assert done.returncode == exit_code, (arguments, done.returncode, done.stderr)
    return done.stdout


def run(*arguments, **options):
    return list(csv.DictReader(io.StringIO(printed_by(*arguments, **options))))


def to_csv(rows):
    text = io.StringIO()
    csv.writer(text).writerows([("formula", "output"), *rows])
    return text.getvalue()


COUNTS = {
    "FACT": math.factorial,
    "FACTDOUBLE": lambda n: math.prod(range(n, 0, -2)),
    "COMBIN": comb,
    "COMBINA": lambda n, k: comb(n + k - 1, k),
    "PERMUT": math.perm,
    "PERMUTATIONA": pow,
    "MULTINOMIAL": lambda *ks: math.factorial(sum(ks)) // math.prod(map(math.factorial, ks)),
}
MASSES = {
    "BINOM": lambda k, n, p: comb(n, k) * p**k * (1 - p) ** (n - k),
    "NEGBINOM": lambda k, r, p: comb(k + r - 1, k) * p**r * (1 - p) ** k,
    "HYPGEOM": lambda k, n, m, size: Fraction(comb(m, k) * comb(size - m, n - k), comb(size, n)),
}
OLD_NAMES = {
    "BINOMDIST": "BINOM.DIST",
    "CRITBINOM": "BINOM.INV",
    "NEGBINOMDIST": "NEGBINOM.DIST",
    "HYPGEOMDIST": "HYPGEOM.DIST",
}
FUNCTIONS = [
    *COUNTS,
    *OLD_NAMES,
    *(f"{family}.{form}" for family in MASSES for form in ("DIST", "DIST.RT", "INV")),
    "BINOM.DIST.RANGE",
]


def answer(formula, read=Fraction):
    name, inside = formula.rstrip(")").split("(")
    words = [word for word in inside.split(",") if word not in ("TRUE", "FALSE")]
    given = [int(word) if word.isdigit() else read(word) for word in words]
    if name in COUNTS:
        return COUNTS[name](*given)
    family, form = OLD_NAMES.get(name, name).split(".", 1)
    mass = MASSES[family]
    if form == "INV":
        totals = itertools.accumulate(mass(k, *given[:-1]) for k in itertools.count())
        return next(k for k, total in enumerate(totals) if total >= given[-1])
    if form == "DIST.RANGE":
        return sum(mass(k, *given[:2]) for k in range(given[2], given[3] + 1))
    if form == "DIST" and "TRUE" not in inside:
        return mass(*given)
    below = sum(mass(k, *given[1:]) for k in range(given[0] + 1))
    return 1 - below if form == "DIST.RT" else below


def printed(value):
    if isinstance(value, int):
        return value
    return Fraction(decimal.Context(prec=17).divide(value.numerator, value.denominator))


cases = run("generate", "--size", "120", "--rounds", "2", *FUNCTIONS)
exact = {case["formula"]: answer(case["formula"]) for case in cases}
assert len(exact) == len(cases) > 200
for case in cases:
    assert Fraction(case["answer"]) == printed(exact[case["formula"]]), case

for row in run("key", "-", "--fraction", input=to_csv((formula, "") for formula in exact)):
    assert row["answer"] == str(exact[row["formula"]]), row

# A product that rounds each exact answer to a double passes.
best = [(f, v if isinstance(v, int) and v <= 2**53 else f"{float(v):.14E}") for f, v in exact.items()]
for row in run("check", "-", "--csv", input=to_csv(best)):
    value = exact[row["formula"]]
    error = abs(Fraction(row["output"]) - value)
    digits = "exact" if error == 0 else str(len(str(value // error)) - 1)
    assert row["correct_digits"] == digits, row

# A product whose whole numbers are all one too high fails every time.
high = [(formula, value + 1) for formula, value in exact.items() if isinstance(value, int)]
for row in run("check", "-", "--csv", "--tolerance", "1", input=to_csv(high), exit_code=1):
    assert row["verdict"] == "fail", row

# The hunt finds cases that doubles get wrong, and a product that does so is told why.
fragile = [case for case in cases if case["answer_from_doubles"]]
assert {"near_certain", "below_jump", "above_jump"} <= {case["kind"] for case in fragile}
for case in fragile:
    from_doubles = answer(case["formula"], read=lambda word: Fraction(float(word)))
    assert Fraction(case["answer_from_doubles"]) == printed(from_doubles), case
outputs = to_csv((case["formula"], case["answer_from_doubles"]) for case in fragile)
for row in run("check", "-", "--csv", input=outputs, exit_code=1):
    assert row["cause"] == "input_rounding", row


# The proofs say nothing of a case that's refused, so every small valid one has to be answered here.
def small_formulas():
    chances = ["0", "0.25", "0.3", "2/3", "1"]
    for n, k in itertools.product(range(6), repeat=2):
        yield from (f"PERMUTATIONA({n},{k})", f"MULTINOMIAL({n},{k},2)", f"COMBINA({n + 1},{k})")
        for p in chances[1:]:
            yield from (f"NEGBINOM.DIST({k},{n + 1},{p},{flag})" for flag in ("TRUE", "FALSE"))
            yield from (f"NEGBINOM.DIST.RT({k},{n + 1},{p})", f"NEGBINOM.INV({n + 1},{p},{k}/6)")
        if k > n:
            continue
        yield from (f"FACT({n})", f"FACTDOUBLE({n})", f"COMBIN({n},{k})", f"PERMUT({n},{k})")
        for p in chances:
            yield from (f"BINOM.DIST({k},{n},{p},{flag})" for flag in ("TRUE", "FALSE"))
            yield from (f"BINOM.DIST.RANGE({n},{p},{low},{k})" for low in range(k + 1))
            yield f"BINOM.DIST.RT({k},{n},{p})"
            yield from (f"BINOM.INV({n},{p},{target})" for target in chances)
        for marked in range(6):
            yield from (f"HYPGEOM.DIST({k},{n},{marked},5,{flag})" for flag in ("TRUE", "FALSE"))
            yield f"HYPGEOM.DIST.RT({k},{n},{marked},5)"
            yield from (f"HYPGEOM.INV({n},{marked},5,{target})" for target in chances)


small = {formula: answer(formula) for formula in small_formulas()}
rows = run("key", "-", "--fraction", input=to_csv((formula, "") for formula in small))
assert [(row["formula"], row["answer"]) for row in rows] == [(f, str(v)) for f, v in small.items()]


# Gives formulas with their answers, which go only by the lowest and highest counts that can happen.
def evident_cases(n):
    laws = [("BINOM", f"{n},{p}", n * (p == "1"), n * (p != "0"), n) for p in ("0", "0.3", "1")]
    laws.append(("NEGBINOM", f"{n},1", 0, 0, n))
    for draws, marked in itertools.product((0, n, 2 * n, 3 * n), repeat=2):
        least, most = max(draws + marked - 3 * n, 0), min(draws, marked)
        laws.append(("HYPGEOM", f"{draws},{marked},{3 * n}", least, most, draws))
    yield f"NEGBINOM.INV({n},0.3,0)", 0
    for family, law, least, most, limit in laws:
        yield from ((f"{family}.INV({law},0)", 0), (f"{family}.INV({law},1)", most))
        counts = [k for k in sorted({0, least - 1, least, most, most + 1, limit}) if 0 <= k <= limit]
        for low, high in itertools.combinations_with_replacement(counts, 2):
            chance = int(low <= least and most <= high)
            if not (chance or high < least or most < low):
                continue
            if low == high:
                yield f"{family}.DIST({high},{law},FALSE)", chance
            if low == 0:
                yield f"{family}.DIST({high},{law},TRUE)", chance
                yield f"{family}.DIST.RT({high},{law})", 1 - chance
            if family == "BINOM":
                yield f"BINOM.DIST.RANGE({law},{low},{high})", chance


# Where the counts are small, those are the answers that the full calculation gives.
for formula, value in evident_cases(4):
    assert answer(formula) == value, formula

# Where they're huge, a low --max-work doesn't refuse them, and a high one doesn't start the work.
huge = [(f, str(value)) for n in (2**31, 10**11, 10**400) for f, value in evident_cases(n)]
huge += [(f"NEGBINOM.INV({n},0.3,1)", "#NUM!") for n in (2**31, 10**400)]
for max_work, command in itertools.product(("1", "1000000"), (["key"], ["check", "--csv"])):
    rows = run("--max-work", max_work, *command, "-", input=to_csv(huge), timeout=20)
    assert [(row["formula"], row["answer"]) for row in rows] == huge


def digits_in(output, value):
    error = abs(Fraction(output) - value)
    return math.inf if error == 0 else len(str(value // error)) - 1


def passes(formula, output, tolerance):
    is_chance = "DIST" in formula
    return digits_in(output, small[formula]) >= (tolerance if is_chance else math.inf)


# Thousands of different rows are graded on all the cores at once, with outputs of every accuracy.
# The report isn't proved, so its counts and its failures are compared too.
rng = random.Random(1)
mixed = [
    (formula, f"{float(value) * (1 + rng.choice([0, 1, -1]) * 10 ** -rng.uniform(0, 16)):.17G}")
    for formula, value in rng.choices(list(small.items()), k=5000)
]
for tolerance in (1, 7, 12, 15):
    options = {"input": to_csv(mixed), "exit_code": 1}
    verdicts = [passes(formula, output, tolerance) for formula, output in mixed]
    rows = run("check", "-", "--csv", "--tolerance", str(tolerance), **options)
    assert [(row["formula"], row["output"], row["verdict"]) for row in rows] == [
        (*case, "pass" if is_pass else "fail") for case, is_pass in zip(mixed, verdicts)
    ]

    report = printed_by("check", "-", "--tolerance", str(tolerance), **options)
    assert report.startswith(
        f"5,000 cases: {sum(verdicts):,} passed, {verdicts.count(False):,} failed. "
        f"The tolerance is {tolerance} correct digit"
    )
    listed = re.findall(r"^ *(\d+)  (\S+\)) +(\S+) +(\S+) +(\d+)$", report, re.MULTILINE)
    assert sorted(listed, key=lambda cells: int(cells[0])) == [
        (str(line), formula, output, row["answer"], str(digits_in(output, small[formula])))
        for line, ((formula, output), row) in enumerate(zip(mixed, rows), start=2)
        if row["verdict"] == "fail"
    ]

    totals = re.findall(r"^([A-Z.]+) +(\d+) +(\d+) +(\w+)$", report, re.MULTILINE)
    assert sum(int(checked) for _, checked, _, _ in totals) == len(mixed)
    for name, *cells in totals:
        own = [(f, output) for f, output in mixed if f.startswith(f"{name}(")]
        failed = sum(not passes(f, output, tolerance) for f, output in own)
        fewest = min(digits_in(output, small[f]) for f, output in own)
        assert cells == [str(len(own)), str(failed), str(fewest).replace("inf", "exact")], name
