// Finds which rows of two files are the same case.
import ./budget { Budget }
import ./formula { Function }
import ./fraction { Fraction }

// What a formula calls, however it's spelled. The arguments are in lowest terms, so `==` compares
// their values.
pub type Call { function: Function, arguments: List<Fraction> }

// Returns none if the formula can't be read. Checking its row gives the reason.
pub fn call_in(text: Str, budget: Budget) -> Call? {
  parsed = formula.parse(text, budget) catch _ { return none }
  Call {
    function: parsed.function,
    arguments: parsed.arguments.map(argument => argument.in_lowest_terms()),
  }
}

// The positions of a case's rows in the old file and the new one.
pub data Pair { old_at: Int?, new_at: Int? }

// Gives the cases in the new file's order, and then those that only the old file has, in its order.
pub fn pair(old_calls: [Call?], new_calls: [Call?]) -> List<Pair> {
  var pairs = List<Pair>(), is_paired = List.filled(old_calls.size, false)
  for new_at, old_at in partners(old_calls, new_calls) {
    pairs.push(Pair { old_at, new_at })
    if old_at is some(at) { is_paired[at] = true }
  }

  for old_at in 0..old_calls.size {
    if not is_paired[old_at] { pairs.push(Pair { old_at, new_at: none }) }
  }

  pairs
}

// The old rows that make one call, and how many new rows have made it so far.
data Repeats { rows: List<Int> = [], asked: Int = 0 }

// Gives the position of each new row's old row. Repeats pair in order, first with first.
fn partners(old_calls: [Call?], new_calls: [Call?]) -> List<Int?> {
  var by_call = repeats_in(old_calls), found = List<Int?>()
  for call in new_calls {
    if call is some(made) and edit by_call.get(made) is some(repeats) {
      found.push(repeats.rows.get(repeats.asked))
      repeats.asked += 1
    } else {
      found.push(none)
    }
  }

  found
}

fn repeats_in(calls: [Call?]) -> Map<Call, Repeats> {
  var by_call = Map<Call, Repeats>()
  for at, call in calls {
    if call is some(made) { by_call.get_or_insert(made, Repeats {}).rows.push(at) }
  }

  by_call
}
