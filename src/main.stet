// The command line. This is the only module that reads or writes anything.
import cli
import io
import system
import ./answering { Style }
import ./budget { Budget, Millions }
import ./checking { Criteria }
import ./commands/answer
import ./commands/check
import ./commands/compare
import ./commands/generate { Plan }
import ./commands/key
import ./commands/outcome { Layout, Outcome }
import ./comparing { Release }
import ./formula { Function, Malformed }
import ./grading { Tolerance }
import ./numeral
import ./sampling { Scale }

// Exact reference answers for a spreadsheet's counting and discrete probability functions.
data Options {
  // give up on a case that needs numbers of about this many million digits
  max_work: Millions = budget.default_millions,
  command: Command,
}

type Command =
  | answer(formulas: Formulas, Printing)  // print the answer to each formula
  | key(file: cli.FileOrDash, Printing)  // add an answer column to a CSV file with a formula column
  | check(file: cli.FileOrDash, Checking)  // grade a CSV file with formula and output columns
  // grade two releases' files, and show what got worse
  | compare(old_file: cli.FileOrDash, new_file: cli.FileOrDash, Checking)
  // print hard cases as CSV, for these functions or the standard ones
  | generate(functions: List<Text>, Generating)

type Formulas = List<Text> where it.size > 0
type Positive = Int where it >= 1

data Printing {
  digits: Positive = numeral.usual_digits,  // round a chance to N significant digits
  fraction: Bool,                           // print a chance as a fraction in lowest terms
}

data Checking {
  tolerance: Tolerance = grading.default_tolerance,  // pass an output that has N correct digits
  doubles: Bool,  // also pass an output that's right for the arguments stored as doubles
  csv: Bool,  // print every case as CSV, in place of the report
}

data Generating {
  rounds: Positive = 5,  // make N sets of cases for each function
  size: Scale = 1000,    // use up to N trials, or a population of up to N
  seed: Int = 1,         // another seed gives other cases
}

Options is cli.Cli { command as "COMMAND" }
Printing is cli.Cli
Checking is cli.Cli
Generating is cli.Cli

fn Printing.style(self) -> Style {
  if @fraction { :fraction } else { :rounded(@digits) }
}

fn Checking.criteria(self) -> Criteria {
  Criteria { tolerance: @tolerance, allows_doubles: @doubles }
}

fn Checking.layout(self) -> Layout {
  if @csv { :csv } else { :report }
}

fn read_all(file: cli.FileOrDash) -> List<u8> { io.reader_or_stdin(file.path()).read_all() }

// Returns none, and says why in `problems`, if the file can't be used.
fn read_release(file: cli.FileOrDash, edit problems: List<Text>) -> Release? {
  claim if result is none { not problems.is_empty() }
  claim problems.size >= (old problems).size
  claim if result is some(release) {
    any read_all(named_file) returned contents {
      named_file == file and Release.parse(_, contents) returned release
    }
  }

  Release.parse(file.text(), read_all(file)) catch e {
    reason = if e is io.Error(error) { "{error.reason}" } else { "{e}" }
    problems.push("{file.text()}: {reason}")
    return none
  }
}

fn compare_files(
  old_file: cli.FileOrDash,
  new_file: cli.FileOrDash,
  wanted: Checking,
  allowed: Budget,
) -> Outcome {
  // Unless it's refused, this compares these two files in this order, as the options say.
  claim (result.exit_code() == 2 and result.output == "")
    or any read_release(first, _) returned some(olds) {
      any read_release(second, _) returned some(news) {
        first == old_file
          and second == new_file
          and compare.run(
            olds,
            news,
            criteria_for(wanted),
            layout_for(wanted),
            allowed,
          ) returned result
      }
    }

  if old_file.file() is none and new_file.file() is none {
    return Outcome { output: "", problems: ["only one of the files can be -"] }
  }

  var problems = List<Text>()
  earlier = read_release(old_file, edit problems)
  later = read_release(new_file, edit problems)
  (some(olds), some(news)) = (earlier, later) else return Outcome { output: "", problems }
  compare.run(olds, news, wanted.criteria(), wanted.layout(), allowed)
}

fn named(titles: [Text]) -> List<Function> {
  if titles.is_empty() {
    return Function.all.filter(function => function.origin is :standard)
  }

  titles.map(title => Function.from_title(title) else fail Malformed.unknown_function(title))
}

// Whether the command was run with just what its options say, and came to this outcome.
spec fn is_outcome_of(outcome: Outcome, options: Options) -> Bool {
  allowed = Budget { digits: options.max_work * 1_000_000 }
  match options.command {
    :answer(formulas, printing) =>
      answer.run(formulas, style_for(printing), allowed) returned outcome
    :key(file, printing) => any read_all(named_file) returned contents {
      named_file == file and key.run(contents, style_for(printing), allowed) returned outcome
    }
    :check(file, wanted) => any read_all(named_file) returned contents {
      named_file == file
        and check.run(contents, criteria_for(wanted), layout_for(wanted), allowed) returned outcome
    }
    :compare(old_file, new_file, wanted) =>
      compare_files(old_file, new_file, wanted, allowed) returned outcome
    :generate(_, _) => true
  }
}

spec fn style_for(printing: Printing) -> Style {
  if printing.fraction { :fraction } else { :rounded(printing.digits) }
}

spec fn criteria_for(wanted: Checking) -> Criteria {
  Criteria { tolerance: wanted.tolerance, allows_doubles: wanted.doubles }
}

spec fn layout_for(wanted: Checking) -> Layout {
  if wanted.csv { :csv } else { :report }
}

fn run(options: Options) -> Outcome {
  claim if succeeds { is_outcome_of(result, options) }

  allowed = Budget { digits: options.max_work * 1_000_000 }
  match options.command {
    :answer(formulas, printing) => answer.run(formulas, printing.style(), allowed)
    :key(file, printing) => key.run(read_all(file), printing.style(), allowed)
    :check(file, wanted) => check.run(read_all(file), wanted.criteria(), wanted.layout(), allowed)
    :compare(old_file, new_file, wanted) => compare_files(old_file, new_file, wanted, allowed)
    :generate(titles, wanted) => {
      plan = Plan {
        functions: named(titles),
        rounds: wanted.rounds,
        scale: wanted.size,
        seed: wanted.seed,
      }

      Outcome { output: generate.to_csv(plan, allowed) }
    }
  }
}

fn complain(message: Str) { Log.line("answerkey: {system.unquoted_line(message)}") }

fn main() -> u8 {
  // Help aside, an exit code of 0 or 1 is the command's own, and all its output has been printed.
  claim if result <= 1 and not cli.report called {
    any cli.read<Options>(_, _, _, _, _) returned options {
      any run(given) returned outcome {
        given == options and result == outcome.exit_code() and io.printed() == outcome.output.bytes
      }
    }
  }

  options = cli.read<Options>("answerkey") catch e { return cli.report(e) }
  outcome = run(options) catch e {
    complain("{e}")
    return 2
  }

  io.write_stdout(outcome.output) catch e {
    if e.reason is :closed { return 141 }
    complain("the output is incomplete: {e}")
    return 3
  }

  for problem in outcome.problems { complain(problem) }
  outcome.exit_code()
}
