import cli
import io
import system
import ./comparison
import ./report
import ./scripts
import ./workload { Workload }

// Checks that text keys keep a backlog's cards in the same order as its old integer positions.
type Command =
  | replay(Replay)      // play a script on both backlogs, and compare every squad's board
  | generate(Workload)  // print a script of random drags and changes

data Replay {
  script: cli.FileOrDash?,  // standard input, if it's left out
  pace: Size = 8,  // how many keys renumbering may rewrite after each drag, create or restore
  boards: Bool,  // also print each squad's final board, with its keys
}

Command is cli.Cli
Replay is cli.Cli { script as "SCRIPT" }

const found_mismatch: u8 = 1
const could_not_run: u8 = 2

fn replay(options: Replay) -> u8 {
  claim before comparison.replay(_, pace) { pace == options.pace }

  // A script with nothing in it is never played, so it can't pass.
  claim before comparison.replay(script, _) {
    script.cards.size + script.squads.size + script.steps.size > 0
  }

  // The report is printed, and the exit code says whether any boards differed.
  claim if succeeds {
    any comparison.replay(script, _) returned outcome {
      result == (if outcome.mismatches.size == 0 { 0 } else { 1 })
        and any io.write_stdout(printed) returned _ {
          printed == report.summary(script, outcome).bytes
        }
    }
  }

  script = scripts.parse(io.reader_or_stdin(options.script?.path()).read_all())
  outcome = comparison.replay(script, options.pace)
  if options.boards { io.write_stdout(report.boards(script, outcome)) }
  io.write_stdout(report.summary(script, outcome))
  if outcome.mismatches.is_empty() { 0 } else { found_mismatch }
}

fn generate(settings: Workload) -> u8 {
  io.with_stdout(add => settings.write(line => add(line)))
  0
}

fn run(command: Command) -> u8 {
  match command {
    :replay(options) => replay(options)
    :generate(settings) => generate(settings)
  }
}

fn main() -> u8 {
  command = cli.read<Command>("cards") catch e { return cli.report(e) }
  run(command) catch failure {
    message: Text = match failure {
      scripts.BadLine(bad) => "line {bad.line_number}: {bad.message}"
      scripts.Empty(_) => "the script is empty: it has nothing but blank lines and comments"
      io.Error(error) => "{error}"
    }

    io.report(could_not_run, "cards: {system.unquoted_line(message)}")
  }
}
