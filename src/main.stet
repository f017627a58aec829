// The command. It reads a description, and prints a report on the antenna.
import cli
import io
import system
import ./antenna
import ./moments
import ./parser
import ./report
import ./sweep

// Solves the currents on a wire antenna. README.md says how to describe one.
data Options {
  currents: Bool,  // also list the current on every segment
  command: Command,
}

type Command =
  | solve(file: cli.File)  // report on the antenna as it's described

Options is cli.Cli { command as "COMMAND" }

table Exit    | code: u8 {
  done        | 0
  refused     | 1
  unreadable  | 2
  output_lost | 3
}

fn solve(text: Str, lists_currents: Bool) -> Text {
  described = parser.parse(text)
  built = antenna.lay_out(described, described.values())
  swept = sweep.across_band(built, described.cable_ohms)
  mid_band = moments.Model.new(built).solve(described.band.middle())
  var sections: List<Text> = [report.cutting_list(described, built)]
  if lists_currents { sections.push(report.currents(described, built, mid_band)) }
  sections.push(report.patterns(mid_band))
  sections.push(report.mismatch(described, swept))
  sections.join("\n")
}

fn stop(exit: Exit, message: Str) -> u8 {
  io.report(exit.code, "antenna: {system.unquoted_line(message)}")
}

fn main() -> u8 {
  options = cli.read<Options>("antenna") catch e { return cli.report(e) }
  :solve(file) = options.command
  text = io.read_text(file.path()) catch e { return stop(:unreadable, "{e}") }
  output = solve(text, options.currents) catch e { return stop(:refused, "{file.text()}: {e}") }
  io.with_stdout(add => add(output)) catch e { return stop(:output_lost, "output was lost: {e}") }
  Exit.done.code
}
