// Grades the rows of two releases, and finds how each case changed.
part proofs/comparing

import parallel
import ./budget { Budget }
import ./changes { Change, Side }
import ./checking { CheckedRow, Criteria }
import ./pairing { Call, Pair }
import ./rows { NoCases, Row }
import ./sheet

// `name` is the file's, for messages.
pub data Release { name: Text, rows: List<Row> }

pub fn Release.parse(name: Str, file: [u8]) -> Release {
  claim if succeeds {
    sheet.parse(file) returns given and rows.are_from(result.rows, given) and result.rows.size > 0
  }

  release = Release { name, rows: rows.from(sheet.parse(file)) }
  if release.rows.is_empty() { fail NoCases {} }
  release
}

// A case's rows in the old file and the new one.
pub data Compared { earlier: CheckedRow?, later: CheckedRow?, change: Change }

// The row whose formula, answer and line are shown.
pub fn Compared.shown(self) -> read CheckedRow {
  if @later is some(row) { return row }
  @earlier else panic("a case has a row")
}

// Whether `case` is the row at this position, with just what `check` finds in it.
spec fn is_row(
  case: CheckedRow?,
  rows: [Row],
  position: Int?,
  criteria: Criteria,
  budget: Budget,
) -> Bool {
  at = position else return case is none
  0 <= at < rows.size
    and case is some(found)
    and found.row == rows[at]
    and found.finding == checking.check(rows[at], criteria, budget).finding
}

// Whether this has the pair's two rows, and the change between them.
pub spec fn Compared.is_for(
  self,
  pair: Pair,
  olds: [Row],
  news: [Row],
  criteria: Criteria,
  budget: Budget,
) -> Bool {
  opaque

  is_row(@earlier, olds, pair.old_at, criteria, budget)
    and is_row(@later, news, pair.new_at, criteria, budget)
    and @change.is_between(
      side_at(olds, pair.old_at, criteria, budget),
      side_at(news, pair.new_at, criteria, budget),
    )
}

pub spec fn is_comparison(
  cases: [Compared],
  olds: [Row],
  news: [Row],
  criteria: Criteria,
  budget: Budget,
) -> Bool {
  (old_calls, new_calls) = (calls_in(olds, budget), calls_in(news, budget))
  pairs = pairing.pair(old_calls, new_calls)
  pairing.is_pairing(pairs, old_calls, new_calls)
    and cases.size == pairs.size
    and every at, case in cases { case.is_for(pairs[at], olds, news, criteria, budget) }
}

// Whether this case is flagged, if it has a row that wasn't checked, has gone or has begun to fail.
pub spec fn Compared.agrees_with_verdicts(self) -> Bool {
  (@change is :not_checked) == @has_unchecked_row()
    and (@is_flagged()
      or (@later is some(now) and (now.is_pass() or (@earlier is some(was) and was.is_failure()))))
}

spec fn Compared.is_flagged(self) -> Bool { @change is :not_checked or @change.is_regression }

pub spec fn Compared.has_unchecked_row(self) -> Bool {
  is_unchecked(@earlier) or is_unchecked(@later)
}

spec fn is_unchecked(row: CheckedRow?) -> Bool {
  row is some(case) and case.finding is :not_checked(_)
}

pub fn compare(olds: [Row], news: [Row], criteria: Criteria, budget: Budget) -> List<Compared> {
  claim is_comparison(result, olds, news, criteria, budget)
  claim every case in result { case.agrees_with_verdicts() }

  // The rows are paired before they're graded, so that an exact answer is only held for as long as
  // its own case takes.
  pairs = pairing.pair(calls_in(olds, budget), calls_in(news, budget))
  parallel.map(pairs, pair => compare_pair(pair, olds, news, criteria, budget))
}

pub fn calls_in(rows: [Row], budget: Budget) -> List<Call?> {
  claim result.size == rows.size
  claim every at, row in rows { result[at] == pairing.call_in(row.call, budget) }

  parallel.map(rows, row => pairing.call_in(row.call, budget))
}

fn compare_pair(
  pair: Pair,
  olds: [Row],
  news: [Row],
  criteria: Criteria,
  budget: Budget,
) -> Compared {
  claim result.is_for(pair, olds, news, criteria, budget)
  claim result.agrees_with_verdicts()

  was = side_at(olds, pair.old_at, criteria, budget)
  now = side_at(news, pair.new_at, criteria, budget)
  change = changes.between(was, now)
  Compared {
    earlier: checked_row(olds, pair.old_at, was),
    later: checked_row(news, pair.new_at, now),
    change,
  }
}

fn side_at(rows: [Row], at: Int?, criteria: Criteria, budget: Budget) -> Side {
  checking.check_keeping_exact(rows[try at], criteria, budget)
}

fn checked_row(rows: [Row], at: Int?, take side: Side) -> CheckedRow? {
  CheckedRow(rows[try at], try side)
}
