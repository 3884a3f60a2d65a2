// plates solve PERIOD...
import cli
import ./act { Period }
import ./performance { Performance }
import ./solver
import ./wording

// The Plate Spinning Act: one hand, one touch a beat, and every plate has its own period.
data Options {
  memory: Mebibytes = 512,  // the solver's memory limit, in MiB
  command: Command,
}

type Command =
  | solve(periods: Periods)  // find an endless routine, or show that there's none

type Periods = List<Period> where it.size > 0

// The upper bound is the most that can be counted in bytes.
type Mebibytes = Int where 1 <= it < 1 << 36

Options is cli.Cli { memory as "--memory MIB", command as "COMMAND" }

// Either answer is a success. The code for no answer is 3, since 2 is for a bad command line.
fn solve(periods: [Period], max_bytes: Size) -> u8 {
  answer = solver.solve(Performance.new(periods), max_bytes)
  Console.print(wording.report(periods, answer))
  if answer.verdict is :undecided(_) { 3 } else { 0 }
}

fn main() -> u8 {
  options = cli.read<Options>("plates") catch e { return cli.report(e) }
  max_bytes = options.memory << 20
  match options.command {
    :solve(periods) => solve(periods, max_bytes)
  }
}
