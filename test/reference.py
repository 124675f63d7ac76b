#!/usr/bin/env python3
"""Compares the built program with the textbook formulas, in Python's own exact arithmetic.

Each check is a function that stands alone. main, at the end, gives each one what it needs.
"""
import csv
import decimal
import io
import itertools
import math
import os
import random
import re
import subprocess
import sys
from fractions import Fraction
from math import comb

sys.set_int_max_str_digits(0)


# Running the program.


def printed_by(*arguments, input=None, exit_code=0, timeout=None):
    done = subprocess.run(
        [os.environ["PROGRAM"], *arguments],
        input=input,
        capture_output=True,
        text=True,
        timeout=timeout,
    )
    assert done.returncode == exit_code, (arguments, done.returncode, done.stderr)
    return done.stdout


def run(*arguments, **options):
    return list(csv.DictReader(io.StringIO(printed_by(*arguments, **options))))


def to_csv(rows):
    text = io.StringIO()
    csv.writer(text).writerows([("formula", "output"), *rows])
    return text.getvalue()


# The textbook's answers, and how right an output is.

COUNTS = {
    "FACT": math.factorial,
    "FACTDOUBLE": lambda n: math.prod(range(n, 0, -2)),
    "COMBIN": comb,
    "COMBINA": lambda n, k: comb(n + k - 1, k),
    "PERMUT": math.perm,
    "PERMUTATIONA": pow,
    "MULTINOMIAL": lambda *ks: math.factorial(sum(ks)) // math.prod(map(math.factorial, ks)),
}
MASSES = {
    "BINOM": lambda k, n, p: comb(n, k) * p**k * (1 - p) ** (n - k),
    "NEGBINOM": lambda k, r, p: comb(k + r - 1, k) * p**r * (1 - p) ** k,
    "HYPGEOM": lambda k, n, m, size: Fraction(comb(m, k) * comb(size - m, n - k), comb(size, n)),
}
OLD_NAMES = {
    "BINOMDIST": "BINOM.DIST",
    "CRITBINOM": "BINOM.INV",
    "NEGBINOMDIST": "NEGBINOM.DIST",
    "HYPGEOMDIST": "HYPGEOM.DIST",
}
FUNCTIONS = [
    *COUNTS,
    *OLD_NAMES,
    *(f"{family}.{form}" for family in MASSES for form in ("DIST", "DIST.RT", "INV")),
    "BINOM.DIST.RANGE",
]


def answer(formula, read=Fraction):
    name, inside = formula.rstrip(")").split("(")
    words = [word for word in inside.split(",") if word not in ("TRUE", "FALSE")]
    given = [int(word) if word.isdigit() else read(word) for word in words]
    if name in COUNTS:
        return COUNTS[name](*given)
    family, form = OLD_NAMES.get(name, name).split(".", 1)
    mass = MASSES[family]
    if form == "INV":
        totals = itertools.accumulate(mass(k, *given[:-1]) for k in itertools.count())
        return next(k for k, total in enumerate(totals) if total >= given[-1])
    if form == "DIST.RANGE":
        return sum(mass(k, *given[:2]) for k in range(given[2], given[3] + 1))
    if form == "DIST" and "TRUE" not in inside:
        return mass(*given)
    below = sum(mass(k, *given[1:]) for k in range(given[0] + 1))
    return 1 - below if form == "DIST.RT" else below


def printed(value):
    if isinstance(value, int):
        return value
    return Fraction(decimal.Context(prec=17).divide(value.numerator, value.denominator))


def digits_in(output, value):
    error = abs(Fraction(output) - value)
    return math.inf if error == 0 else len(str(value // error)) - 1


def as_double(word):
    return Fraction(float(Fraction(word)))


# Generated cases. `cases` is generate's rows, and `exact` has the answer to each of their formulas.


def check_generated_answers(cases, exact):
    assert len(exact) == len(cases) > 200
    for case in cases:
        assert Fraction(case["answer"]) == printed(exact[case["formula"]]), case


def check_generated_fractions(exact):
    for row in run("key", "-", "--fraction", input=to_csv((formula, "") for formula in exact)):
        assert row["answer"] == str(exact[row["formula"]]), row


def check_best_product_passes(exact):
    """A product that rounds each exact answer to a double passes."""
    best = [
        (formula, value if isinstance(value, int) and value <= 2**53 else f"{float(value):.14E}")
        for formula, value in exact.items()
    ]
    for row in run("check", "-", "--csv", input=to_csv(best)):
        value = exact[row["formula"]]
        error = abs(Fraction(row["output"]) - value)
        digits = "exact" if error == 0 else str(len(str(value // error)) - 1)
        assert row["correct_digits"] == digits, row


def check_one_too_high_fails(exact):
    """A product whose whole numbers are all one too high fails every time."""
    high = [(formula, value + 1) for formula, value in exact.items() if isinstance(value, int)]
    for row in run("check", "-", "--csv", "--tolerance", "1", input=to_csv(high), exit_code=1):
        assert row["verdict"] == "fail", row


def check_answers_from_doubles(cases):
    """The hunt finds cases that doubles get wrong, and a product that does so is told why."""
    fragile = [case for case in cases if case["answer_from_doubles"]]
    assert {"near_certain", "below_jump", "above_jump"} <= {case["kind"] for case in fragile}
    for case in fragile:
        from_doubles = answer(case["formula"], read=lambda word: Fraction(float(word)))
        assert Fraction(case["answer_from_doubles"]) == printed(from_doubles), case
    outputs = to_csv((case["formula"], case["answer_from_doubles"]) for case in fragile)
    for row in run("check", "-", "--csv", input=outputs, exit_code=1):
        assert row["cause"] == "input_rounding", row


# Small formulas. `small` has the answer to each of them.


def small_formulas():
    chances = ["0", "0.25", "0.3", "2/3", "1"]
    for n, k in itertools.product(range(6), repeat=2):
        yield from (f"PERMUTATIONA({n},{k})", f"MULTINOMIAL({n},{k},2)", f"COMBINA({n + 1},{k})")
        for p in chances[1:]:
            yield from (f"NEGBINOM.DIST({k},{n + 1},{p},{flag})" for flag in ("TRUE", "FALSE"))
            yield from (f"NEGBINOM.DIST.RT({k},{n + 1},{p})", f"NEGBINOM.INV({n + 1},{p},{k}/6)")
        if k > n:
            continue
        yield from (f"FACT({n})", f"FACTDOUBLE({n})", f"COMBIN({n},{k})", f"PERMUT({n},{k})")
        for p in chances:
            yield from (f"BINOM.DIST({k},{n},{p},{flag})" for flag in ("TRUE", "FALSE"))
            yield from (f"BINOM.DIST.RANGE({n},{p},{low},{k})" for low in range(k + 1))
            yield f"BINOM.DIST.RT({k},{n},{p})"
            yield from (f"BINOM.INV({n},{p},{target})" for target in chances)
        for marked in range(6):
            yield from (f"HYPGEOM.DIST({k},{n},{marked},5,{flag})" for flag in ("TRUE", "FALSE"))
            yield f"HYPGEOM.DIST.RT({k},{n},{marked},5)"
            yield from (f"HYPGEOM.INV({n},{marked},5,{target})" for target in chances)


def check_small_answers(small):
    """The proofs say nothing of a refused case, so every small valid one has to be answered."""
    rows = run("key", "-", "--fraction", input=to_csv((formula, "") for formula in small))
    found = [(row["formula"], row["answer"]) for row in rows]
    assert found == [(formula, str(value)) for formula, value in small.items()]


# Evident answers.


def evident_cases(n):
    """Gives formulas with their answers, going only by the lowest and highest possible counts."""
    laws = [("BINOM", f"{n},{p}", n * (p == "1"), n * (p != "0"), n) for p in ("0", "0.3", "1")]
    laws.append(("NEGBINOM", f"{n},1", 0, 0, n))
    for draws, marked in itertools.product((0, n, 2 * n, 3 * n), repeat=2):
        least, most = max(draws + marked - 3 * n, 0), min(draws, marked)
        laws.append(("HYPGEOM", f"{draws},{marked},{3 * n}", least, most, draws))
    yield f"NEGBINOM.INV({n},0.3,0)", 0
    for family, law, least, most, limit in laws:
        yield from ((f"{family}.INV({law},0)", 0), (f"{family}.INV({law},1)", most))
        counts = [k for k in sorted({0, least - 1, least, most, most + 1, limit}) if 0 <= k <= limit]
        for low, high in itertools.combinations_with_replacement(counts, 2):
            chance = int(low <= least and most <= high)
            if not (chance or high < least or most < low):
                continue
            if low == high:
                yield f"{family}.DIST({high},{law},FALSE)", chance
            if low == 0:
                yield f"{family}.DIST({high},{law},TRUE)", chance
                yield f"{family}.DIST.RT({high},{law})", 1 - chance
            if family == "BINOM":
                yield f"BINOM.DIST.RANGE({law},{low},{high})", chance


def check_small_evident_cases():
    """Where the counts are small, those are the answers that the full calculation gives."""
    for formula, value in evident_cases(4):
        assert answer(formula) == value, formula


def check_huge_evident_cases():
    """A low --max-work doesn't refuse them, and a high one doesn't start the work."""
    huge = [(f, str(value)) for n in (2**31, 10**11, 10**400) for f, value in evident_cases(n)]
    huge += [(f"NEGBINOM.INV({n},0.3,1)", "#NUM!") for n in (2**31, 10**400)]
    for max_work, command in itertools.product(("1", "1000000"), (["key"], ["check", "--csv"])):
        rows = run("--max-work", max_work, *command, "-", input=to_csv(huge), timeout=20)
        assert [(row["formula"], row["answer"]) for row in rows] == huge


# Thousands of different rows, which are graded on all the cores at once.


def mixed_rows(small):
    """Gives formulas with outputs of every accuracy."""
    rng = random.Random(1)
    return [
        (formula, f"{float(value) * (1 + rng.choice([0, 1, -1]) * 10 ** -rng.uniform(0, 16)):.17G}")
        for formula, value in rng.choices(list(small.items()), k=5000)
    ]


def check_mixed_rows(small, tolerance):
    """The report isn't proved, so its counts and its failures are compared, as the verdicts are."""

    def passes(formula, output):
        is_chance = "DIST" in formula
        return digits_in(output, small[formula]) >= (tolerance if is_chance else math.inf)

    mixed = mixed_rows(small)
    options = {"input": to_csv(mixed), "exit_code": 1}
    verdicts = [passes(formula, output) for formula, output in mixed]
    rows = run("check", "-", "--csv", "--tolerance", str(tolerance), **options)
    assert [(row["formula"], row["output"], row["verdict"]) for row in rows] == [
        (*case, "pass" if is_pass else "fail") for case, is_pass in zip(mixed, verdicts)
    ]

    report = printed_by("check", "-", "--tolerance", str(tolerance), **options)
    assert report.startswith(
        f"5,000 cases: {sum(verdicts):,} passed, {verdicts.count(False):,} failed. "
        f"The tolerance is {tolerance} correct digit"
    )
    listed = re.findall(r"^ *(\d+)  (\S+\)) +(\S+) +(\S+) +(\d+)$", report, re.MULTILINE)
    assert sorted(listed, key=lambda cells: int(cells[0])) == [
        (str(line), formula, output, row["answer"], str(digits_in(output, small[formula])))
        for line, ((formula, output), row) in enumerate(zip(mixed, rows), start=2)
        if row["verdict"] == "fail"
    ]

    totals = re.findall(r"^([A-Z.]+) +(\d+) +(\d+) +(\w+)$", report, re.MULTILINE)
    assert sum(int(checked) for _, checked, _, _ in totals) == len(mixed)
    for name, *cells in totals:
        own = [(f, output) for f, output in mixed if f.startswith(f"{name}(")]
        failed = sum(not passes(f, output) for f, output in own)
        fewest = min(digits_in(output, small[f]) for f, output in own)
        assert cells == [str(len(own)), str(failed), str(fewest).replace("inf", "exact")], name


# Two releases, which are compared with a plain reading of the rules. `values` has the answer to
# each formula in them, or None if it has none.

CHANGES = (
    "broken worse missing added_failing fixed better added_passing still_failing still_passing "
    "not_checked"
).split()


def release(values, rng):
    """Gives rows in any order, with repeats, other spellings, errors and unreadable outputs."""
    rows = []
    for formula in rng.choices(list(values), k=3000) + ["FACT(-1)"] * 50:
        value = float(values[formula] or 0)
        error = rng.choice([0, 0, 0, 1, -1, 2, 10, 1e-3, -1e-4, 1e-5, 1e-14])
        output = rng.choice([f"{value + error:.17G}"] * 12 + ["#NUM!", "#NAME?", "#####"])
        respelled = "=" + formula.lower().replace(",", "; ").replace("0.25", "2/8")
        rows.append({"call": formula, "formula": rng.choice([formula, respelled]), "output": output})
    return rows


def as_checked(rows, name):
    """Saves the rows under this name, and gives each with what check finds in it."""
    with open(name, "w") as file:
        file.write(to_csv((row["formula"], row["output"]) for row in rows))
    found = run("check", name, "--csv", "--tolerance", "4", exit_code=2)
    return [{**row, **cells, "line": str(at + 2)} for at, (row, cells) in enumerate(zip(rows, found))]


def identity(row):
    name, inside = row["call"].rstrip(")").split("(")
    if inside == "x":
        return object()
    return name, [Fraction({"TRUE": 1, "FALSE": 0}.get(word, word)) for word in inside.split(",")]


def is_worse(one, other, values):
    outputs, value = [one["output"], other["output"]], values[one["call"]]
    if outputs.count("#NAME?") == 1:
        return one["output"] == "#NAME?"
    if value is None or any(output.startswith("#") for output in outputs):
        return int(one["correct_digits"]) < int(other["correct_digits"])
    far, near = (abs(Fraction(output) - value) for output in outputs)
    return far > near if "INV" in one["call"] else far >= 10 * near


def change_of(old, new, values):
    verdicts = old.get("verdict"), new.get("verdict")
    if "not checked" in verdicts:
        return "not_checked"
    if verdicts == ("fail", "fail"):
        if is_worse(new, old, values):
            return "worse"
        return "better" if is_worse(old, new, values) else "still_failing"
    return {
        ("pass", "fail"): "broken",
        ("fail", "pass"): "fixed",
        ("pass", "pass"): "still_passing",
        (None, "fail"): "added_failing",
        (None, "pass"): "added_passing",
    }.get(verdicts, "missing")


def compared(olds, news, values):
    left, calls, pairs = list(olds), [identity(row) for row in olds], []
    for new in news:
        call = identity(new)
        at = next((at for at, other in enumerate(calls) if other == call), None)
        pairs.append(({} if at is None else left.pop(at), new))
        if at is not None:
            calls.pop(at)
    for old, new in pairs + [(old, {}) for old in left]:
        yield {
            **{column: (new or old)[column] for column in ("formula", "answer")},
            **{f"old_{column}": old.get(column, "") for column in ("line", "output")},
            **{f"new_{column}": new.get(column, "") for column in ("line", "output")},
            "old_digits": old.get("correct_digits", ""),
            "new_digits": new.get("correct_digits", ""),
            "change": change_of(old, new, values),
            "cause": new.get("cause", ""),
        }


def group_of(change, cases):
    title = f"{change.replace('_', ' ').capitalize()}: {len(cases):,} cases"
    columns = ("formula", "old_output", "new_output", "answer", "cause")
    return [[title], ["line", "formula", "old", "new", "answer", "cause"]] + [
        [case["new_line"] or case["old_line"], *(case[column] or "-" for column in columns)]
        for case in cases
    ]


def check_comparison(small):
    rng = random.Random(1)
    values = {**dict(rng.sample(list(small.items()), 400)), "FACT(-1)": None, "FACT(x)": None}
    releases = {name: as_checked(release(values, rng), name) for name in ("a.csv", "b.csv")}
    for old, new in itertools.permutations(releases):
        expected = list(compared(releases[old], releases[new], values))
        command = "compare", old, new, "--tolerance", "4"
        assert run(*command, "--csv", exit_code=2) == expected
        assert_report_shows(printed_by(*command, exit_code=2), expected)


def assert_report_shows(report, cases):
    groups = {change: [case for case in cases if case["change"] == change] for change in CHANGES}
    counts = ", ".join(f"{len(own):,} {change.replace('_', ' ')}" for change, own in groups.items())
    first, *printed_groups = report.split("\n\n")
    assert first == f"{len(cases):,} cases: {counts}. The tolerance is 4 correct digits."
    assert [
        [re.split("  +", line.strip()) for line in group.splitlines()] for group in printed_groups
    ] == [group_of(change, groups[change]) for change in CHANGES[:6]]


# The option --doubles.


def is_right(output, value, tolerance):
    return output == value if isinstance(value, int) else digits_in(output, value) >= tolerance


def outputs_around(value):
    if isinstance(value, int):
        return [str(value + step) for step in (-2, -1, 0, 1, 2)]
    return [f"{float(value) * (1 + error):.16E}" for error in (0, 3e-14, -3e-12, 3e-8)]


def check_doubles_option(exact):
    """The hard cases get outputs on and around both of their answers.

    Only the verdicts and the causes of new passes may differ from those without the option.
    """
    stored = {formula: answer(formula, read=as_double) for formula in exact}
    around = [
        (formula, output)
        for formula in exact
        for value in (exact[formula], stored[formula])
        for output in outputs_around(value)
    ]
    for tolerance in (7, 12, 15):
        options = "--csv", "--tolerance", str(tolerance)
        strict = run("check", "-", *options, input=to_csv(around), exit_code=1)
        expected, kept_failing = [], 0
        for row in strict:
            typed, output = exact[row["formula"]], Fraction(row["output"])
            is_excused = is_right(output, stored[row["formula"]], tolerance)
            if is_excused and isinstance(typed, int) and abs(output - typed) == 1:
                is_excused, kept_failing = False, kept_failing + 1
            expected.append({**row, "verdict": "pass", "cause": ""} if is_excused else row)
        assert expected != strict and kept_failing > 0
        lenient = run("check", "-", "--doubles", *options, input=to_csv(around), exit_code=1)
        assert lenient == expected


def check_nearest_doubles():
    """Finding the nearest double isn't proved.

    These formulas give back their argument, so of the three doubles around it, just the nearest
    passes. The arguments are on and beside ties, at every scale.
    """
    rng = random.Random(1)
    edges = [5e-324, 1e-323, 1.5e-323, 2.0**-1022, 0.5, 2.0**60, 2.0**1023]
    scattered = [math.ldexp(1 + rng.random(), rng.randrange(-1074, -1)) for _ in range(150)]
    scattered += [math.ldexp(1 + rng.random(), rng.randrange(60, 1023)) for _ in range(50)]
    rows, expected = [], []
    for double in edges + scattered:
        below = math.nextafter(double, 0)
        gap = Fraction(double) - Fraction(below)
        for nudge in (0, gap / 3**20, -gap / 3**20, gap / 3**200, -gap / 3**200, gap / 7):
            argument = Fraction(below) + gap / 2 + nudge
            formula = f"BINOM.DIST(1,1,{argument},FALSE)" if double < 1 else f"COMBIN({argument},1)"
            for output in (below, double, math.nextafter(double, math.inf)):
                rows.append((formula, str(decimal.Decimal(output))))
                expected.append("pass" if output == float(argument) else "fail")
    options = "--doubles", "--csv", "--tolerance", "99"
    found = run("check", "-", *options, input=to_csv(rows), exit_code=1)
    assert [row["verdict"] for row in found] == expected


def main():
    cases = run("generate", "--size", "120", "--rounds", "2", *FUNCTIONS)
    exact = {case["formula"]: answer(case["formula"]) for case in cases}
    small = {formula: answer(formula) for formula in small_formulas()}

    check_generated_answers(cases, exact)
    check_generated_fractions(exact)
    check_best_product_passes(exact)
    check_one_too_high_fails(exact)
    check_answers_from_doubles(cases)
    check_small_answers(small)
    check_small_evident_cases()
    check_huge_evident_cases()
    for tolerance in (1, 7, 12, 15):
        check_mixed_rows(small, tolerance)
    check_comparison(small)
    check_doubles_option(exact)
    check_nearest_doubles()


if __name__ == "__main__":
    main()
