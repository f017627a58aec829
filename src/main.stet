// The command. It reads a description, and prints a report on the antenna.
import cli
import io
import system
import ./design
import ./messages
import ./parser
import ./report
import ./trim

// Solves the currents on a wire antenna, and trims it. README.md says how to describe one.
data Options {
  currents: Bool,  // also list the current on every segment
  command: Command,
}

type Command =
  | solve(file: cli.File)  // report on the antenna as it's described
  | trim(file: cli.File)   // adjust it for match, rejection and gain, and report on the result

Options is cli.Cli { command as "COMMAND" }

table Exit    | code: u8 {
  done        | 0
  refused     | 1
  unreadable  | 2
  output_lost | 3
  goal_missed | 4
}

type Answer {
  output: Text,
  missed: Text? = none,  // A message, if a trimmed design misses a goal.
  advice: Text? = none,  // Another, if more segments would give trimming more choice.
}

fn run(options: Options, text: Str) -> Answer {
  // The report is on the description that was read, with every dimension in its range.
  claim before report.on_design(described, shown, _) {
    identical(described, parser.parse(text))
      and trim.is_in_range(shown.values, described.dimensions)
  }

  // `solve` reports on the engineer's own design, and `trim` on one that's no worse.
  claim before report.on_design(described, shown, _) {
    own = design.assess(described, described.values())
    match options.command {
      :solve(_) => identical(shown, own)
      :trim(_) => trim.is_no_worse(shown, own, described.swr_goal)
    }
  }

  // That report ends the output, and a trim misses a goal just when a frequency or an arc does.
  claim if succeeds {
    any report.on_design(described, shown, _) returned printed {
      is_met = shown.swept.readings.all(reading => reading.swr <= described.swr_goal)
        and every at, arc in described.arcs { shown.rejections[at].level >= arc.needed }
      result.output.ends_with(printed)
        and (result.missed is none) == (is_met or options.command is :solve(_))
    }
  }

  described = parser.parse(text)
  start = design.assess(described, described.values())
  match options.command {
    :solve(_) => Answer { output: report.on_design(described, start, options.currents) }
    :trim(_) => {
      found = trim.improve(described, start)
      changes = report.trimming(described, start, found.best)
      Answer {
        output: "{changes}\n{report.on_design(described, found.best, options.currents)}",
        missed: messages.missed_goals(described, found.best),
        advice: found.too_coarse_for.map(messages.segment_advice),
      }
    }
  }
}

fn tell(message: Str) { Log.line("antenna: {system.unquoted_line(message)}") }

fn stop(exit: Exit, message: Str) -> u8 {
  tell(message)
  exit.code
}

fn print(answer: Answer) -> u8 {
  io.with_stdout(add => add(answer.output)) catch e {
    return stop(:output_lost, "output was lost: {e}")
  }

  if answer.missed is some(message) { stop(:goal_missed, message) } else { Exit.done.code }
}

fn main() -> u8 {
  claim after io.read_text(_, _) returned contents { run(text: contents) called }

  // What's printed is just what `run` gave, and a model that's refused gets no figures.
  claim every run(_, _) returned ran {
    if io.with_stdout failed _ {
      result == 3
    } else {
      io.printed() == ran.output.bytes and result == if ran.missed is none { 0 } else { 4 }
    }
  }

  claim if run failed _ { result == 1 and io.printed() == "" }

  options = cli.read<Options>("antenna") catch e { return cli.report(e) }
  :solve(file) | :trim(file) = options.command
  text = io.read_text(file.path()) catch e { return stop(:unreadable, "{e}") }
  answer = run(options, text) catch e { return stop(:refused, "{file.text()}: {e}") }
  code = print(answer)
  if answer.advice is some(message) { tell(message) }
  code
}
