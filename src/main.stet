// The command. It reads a description, and prints a report on the antenna.
import cli
import io
import system
import ./design
import ./parser
import ./report
import ./trim

// Solves the currents on a wire antenna, and trims it. README.md says how to describe one.
data Options {
  currents: Bool,  // also list the current on every segment
  command: Command,
}

type Command =
  | solve(file: cli.File)  // report on the antenna as it's described
  | trim(file: cli.File)   // adjust its dimensions for match and gain, and report on the result

Options is cli.Cli { command as "COMMAND" }

table Exit    | code: u8 {
  done        | 0
  refused     | 1
  unreadable  | 2
  output_lost | 3
  goal_missed | 4
}

fn run(options: Options, text: Str) -> (Text, Exit) {
  described = parser.parse(text)
  start = design.assess(described, described.values())
  match options.command {
    :solve(_) => (report.on_design(described, start, options.currents), :done)
    :trim(_) => {
      best = trim.improve(described, start)
      changes = report.trimming(described, start, best)
      output = "{changes}\n{report.on_design(described, best, options.currents)}"
      (output, if best.meets(described.swr_goal) { :done } else { :goal_missed })
    }
  }
}

fn stop(exit: Exit, message: Str) -> u8 {
  io.report(exit.code, "antenna: {system.unquoted_line(message)}")
}

fn main() -> u8 {
  options = cli.read<Options>("antenna") catch e { return cli.report(e) }
  :solve(file) | :trim(file) = options.command
  text = io.read_text(file.path()) catch e { return stop(:unreadable, "{e}") }
  (output, exit) = run(options, text) catch e { return stop(:refused, "{file.text()}: {e}") }
  io.with_stdout(add => add(output)) catch e { return stop(:output_lost, "output was lost: {e}") }
  if exit is :goal_missed {
    return stop(exit, "no design was found that meets the SWR goal")
  }

  exit.code
}
