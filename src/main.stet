// The command: it reads the files, and turns each kind of failure into a message and an exit code.
import cli
import io
import printf
import scan
import ./rule_parser
import ./script
import ./simulation
import ./village

// Runs a mesh network's rules in rounds, while a script cuts and restores its links.
data Options {
  rules: cli.File,   // the facts and rules that every node runs
  script: cli.File,  // the village, what happens to it, and what to show
  shuffle: u64?,     // evaluate the nodes in a random order, which changes nothing
}

Options is cli.Cli {
  rules as "RULES", script as "SCRIPT", shuffle as "--shuffle SEED"
}

type Failure = mistake(Text) | read_failed(Text) | write_failed(Text)

fn load<T: Owned>(file: cli.File, parse: fn(Str) -> T fails scan.ParseError) -> T {
  contents = io.read_text(file.path()) catch e { fail Failure.read_failed("{e}") }

  // Some editors begin a file with a byte-order mark, or end its lines with CR LF or just CR.
  text = contents.trim_prefix("\u{feff}").replace("\r\n", "\n").replace("\r", "\n")
  parse(text) catch e { fail Failure.mistake(point_at(file.text(), text, e)) }
}

// Shows a mistake with its line, and a mark under the place.
fn point_at(file_name: Str, text: Str, mistake: scan.ParseError) -> Text {
  heading = "{file_name}:{mistake.line}:{mistake.column}: {mistake.message}"
  line = text.lines().get(mistake.line - 1) else return heading  // The file ended too soon.
  shown = printf.replace_control_chars(line.replace("\t", " "))
  "{heading}\n  {shown}\n  {" ".repeat(mistake.column - 1)}^"
}

fn run(options: Options) {
  program = load(options.rules, text => rule_parser.parse(text))
  commands = load(options.script, text => script.parse(text, program.kinds))
  io.with_stdout(
    add => simulation.run(program, commands, options.shuffle, text => add(text))
  ) catch e {
    fail match e {
      village.Stopped(stop) => Failure.mistake(
        "round {stop.round}, node `{stop.node}`, rule `{stop.failure.rule}`: {stop.failure.message}"
      )
      io.Error(reason) => Failure.write_failed("the output is incomplete: {reason}")
    }
  }
}

fn main() -> u8 {
  options = cli.read<Options>("rooftops") catch e { return cli.report(e) }
  run(options) catch failure {
    (exit_code, message): (u8, Text) = match failure {
      :mistake(message) => (1, message)
      :read_failed(message) => (2, message)
      :write_failed(message) => (3, message)
    }

    io.print_error("rooftops: {message}")
    return exit_code
  }

  0
}
