// Finds which rows of two files are the same case.
import ./budget { Budget }
import ./formula { Formula, Function }
import ./fraction { Fraction }

// What a formula calls, however it's spelled. The arguments are in lowest terms, so `==` compares
// their values.
pub type Call { function: Function, arguments: List<Fraction> }

// Whether this has the formula's function, and arguments of the same values.
pub spec fn Call.is_made_by(self, given: Formula) -> Bool {
  @function == given.function
    and @arguments.size == given.arguments.size
    and every at, argument in given.arguments {
      @arguments[at].is_ratio(argument.top(), argument.bottom())
    }
}

// Returns none if the formula can't be read. Checking its row gives the reason.
pub fn call_in(text: Str, budget: Budget) -> Call? {
  claim if formula.parse(text, budget) returns given {
    result is some(call) and call.is_made_by(given)
  } else {
    result is none
  }

  parsed = formula.parse(text, budget) catch _ { return none }
  Call {
    function: parsed.function,
    arguments: parsed.arguments.map(argument => argument.in_lowest_terms()),
  }
}

// The positions of a case's rows in the old file and the new one.
pub data Pair { old_at: Int?, new_at: Int? }

spec fn times_made(call: Call?, calls: [Call?]) -> Int { calls.count(other => other == call) }

// Whether two rows make the same call, which each one's file has made as many times before.
pub spec fn are_partners(old_calls: [Call?], old_at: Int, new_calls: [Call?], new_at: Int) -> Bool {
  0 <= old_at < old_calls.size
    and 0 <= new_at < new_calls.size
    and old_calls[old_at] is not none
    and old_calls[old_at] == new_calls[new_at]
    and times_made(old_calls[old_at], old_calls[..old_at])
      == times_made(new_calls[new_at], new_calls[..new_at])
}

// Whether this is two partners, or a row that has none.
spec fn Pair.is_case(self, old_calls: [Call?], new_calls: [Call?]) -> Bool {
  match (@old_at, @new_at) {
    (some(old_at), some(new_at)) => are_partners(old_calls, old_at, new_calls, new_at)
    (some(old_at), none) => 0 <= old_at < old_calls.size and every new_at in 0..new_calls.size {
      not are_partners(old_calls, old_at, new_calls, new_at)
    }
    (none, some(new_at)) => 0 <= new_at < new_calls.size and every old_at in 0..old_calls.size {
      not are_partners(old_calls, old_at, new_calls, new_at)
    }
    (none, none) => false
  }
}

pub spec fn is_pairing(pairs: [Pair], old_calls: [Call?], new_calls: [Call?]) -> Bool {
  (every case in pairs { case.is_case(old_calls, new_calls) })
    // Each new row is in one case, and those come first, in order.
    and pairs.size >= new_calls.size
    and (every at, case in pairs {
      if at < new_calls.size { case.new_at == at } else { case.new_at is none }
    })
    // Each old row is in one case, and those that are alone are in order.
    and (every old_at in 0..old_calls.size {
      any case in pairs { case.old_at == old_at }
    })
    and are_old_rows_apart(pairs, new_calls.size)
}

spec fn are_old_rows_apart(pairs: [Pair], new_rows: Int) -> Bool {
  every at in 0..pairs.size {
    every before in 0..at {
      if pairs[before].old_at is some(first) and pairs[at].old_at is some(second) {
        if before < new_rows { first != second } else { first < second }
      }
    }
  }
}

// Swapping the files gives the same cases.
pub proof fn swapping_keeps_pairs(
  forward: [Pair],
  backward: [Pair],
  ones: [Call?],
  others: [Call?],
) {
  require is_pairing(forward, ones, others), is_pairing(backward, others, ones)
  claim every case in forward {
    any swapped in backward {
      swapped.old_at == case.new_at and swapped.new_at == case.old_at
    }
  } by {
    has_swapped(case, backward, ones, others)
  }
}

proof fn has_swapped(case: Pair, backward: [Pair], ones: [Call?], others: [Call?]) {
  require case.is_case(ones, others), is_pairing(backward, others, ones)
  claim any swapped in backward {
    swapped.old_at == case.new_at and swapped.new_at == case.old_at
  }

  if case.old_at is some(at) {
    prove backward[at].is_case(others, ones)
    if case.new_at is some(first) and backward[at].old_at is some(second) {
      has_one_partner(ones, at, others, first, second)
    }
  }
}

proof fn has_one_partner(ones: [Call?], at: Int, others: [Call?], first: Int, second: Int) {
  claim if are_partners(ones, at, others, first) and are_partners(ones, at, others, second) {
    first == second
  }

  (low, high) = (min(first, second), max(first, second))
  if 0 <= low < high < others.size { prove others[..high] == others[..low] + others[low..high] }
}

// Gives the cases in the new file's order, and then those that only the old file has, in its order.
pub fn pair(old_calls: [Call?], new_calls: [Call?]) -> List<Pair> {
  claim is_pairing(result, old_calls, new_calls)

  var pairs = List<Pair>(), is_paired = List.filled(old_calls.size, false)
  found = partners(old_calls, new_calls)
  prove every at in 0..found.size {
    every before in 0..at { found[at] is none or found[at] != found[before] }
  } by {
    if found[at] is some(old_at) { has_one_partner(old_calls, old_at, new_calls, before, at) }
  }

  for new_at, old_at in found {
    invariant pairs.size == new_at and is_paired.size == old_calls.size
    invariant every at, is_taken in is_paired { is_taken == found[..new_at].has(at) }

    pairs.push(Pair { old_at, new_at })
    if old_at is some(at) { is_paired[at] = true }
  }

  for old_at in 0..old_calls.size {
    invariant every at, case in pairs {
      if at < found.size {
        case.new_at == at and case.old_at == found[at]
      } else {
        case.new_at is none
          and case.old_at is some(alone)
          and 0 <= alone < old_at
          and not is_paired[alone]
      }
    }

    invariant every at in 0..old_at {
      any case in pairs { case.old_at == at }
    }

    invariant are_old_rows_apart(pairs, found.size)

    if not is_paired[old_at] { pairs.push(Pair { old_at, new_at: none }) }
  }

  pairs
}

// The old rows that make one call, and how many new rows have made it so far.
data Repeats { rows: List<Int> = [], asked: Int = 0 }

spec fn is_partner(found: Int?, old_calls: [Call?], new_calls: [Call?], new_at: Int) -> Bool {
  (if found is some(old_at) { are_partners(old_calls, old_at, new_calls, new_at) })
    and every old_at in 0..old_calls.size {
      if are_partners(old_calls, old_at, new_calls, new_at) { found == old_at }
    }
}

// Whether each call has the positions of just the rows that make it, in order.
spec fn lists_rows(by_call: Map<Call, Repeats>, calls: [Call?], done: Int) -> Bool {
  0 <= done <= calls.size
    and (every made, repeats in by_call {
      every before, at in repeats.rows {
        0 <= at < done and calls[at] == made and times_made(made, calls[..at]) == before
      }
    })
    and every at in 0..done {
      if calls[at] is some(made) {
        by_call.get(made) is some(repeats) and repeats.rows.get(times_made(made, calls[..at])) == at
      }
    }
}

// Gives the position of each new row's old row. Repeats pair in order, first with first.
fn partners(old_calls: [Call?], new_calls: [Call?]) -> List<Int?> {
  claim result.size == new_calls.size
  claim every new_at, old_at in result { is_partner(old_at, old_calls, new_calls, new_at) }

  var by_call = repeats_in(old_calls), found = List<Int?>()
  for done, call in new_calls {
    invariant lists_rows(by_call, old_calls, old_calls.size)
    invariant every made, repeats in by_call {
      repeats.asked == times_made(made, new_calls[..done])
    }

    invariant found.size == done
    invariant every new_at, old_at in found { is_partner(old_at, old_calls, new_calls, new_at) }

    if call is some(made) and edit by_call.get(made) is some(repeats) {
      found.push(repeats.rows.get(repeats.asked))
      repeats.asked += 1
    } else {
      found.push(none)
    }
  }

  found
}

fn repeats_in(calls: [Call?]) -> Map<Call, Repeats> {
  claim lists_rows(result, calls, calls.size)
  claim every _, repeats in result { repeats.asked == 0 }

  var by_call = Map<Call, Repeats>()
  for at, call in calls {
    invariant lists_rows(by_call, calls, at)
    invariant every made: Call {
      times_made(made, calls[..at]) == (by_call.get(made)?.rows.size else 0)
    }

    if call is some(made) { by_call.get_or_insert(made, Repeats {}).rows.push(at) }
  }

  by_call
}
