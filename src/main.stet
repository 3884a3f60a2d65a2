// plates solve PERIOD...
import cli
import ./act { Period }

// The Plate Spinning Act: one hand, one touch a beat, and every plate has its own period.
data Options { command: Command }

type Command =
  | solve(periods: Periods)  // describe an act

type Periods = List<Period> where it.size > 0

Options is cli.Cli { command as "COMMAND" }

fn main() -> u8 {
  options = cli.read<Options>("plates") catch e { return cli.report(e) }
  match options.command {
    :solve(periods) => for plate, period in periods {
      Console.print("{act.plate_name(plate)}={period}")
    }
  }

  0
}
