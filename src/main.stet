// The command line.
import cli

// Exact reference answers for a spreadsheet's counting and discrete probability functions.
data Options {}

Options is cli.Cli

fn main() -> u8 {
  _ = cli.read<Options>("answerkey") catch e { return cli.report(e) }
  0
}
