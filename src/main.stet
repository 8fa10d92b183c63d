// The command line. It exits with 2 if its arguments or its script can't be read.
import cli
import io
import system
import ./play { Contest }
import ./script

// Simulates judging tablets that sync their scores and seal rankings.
type Command =
  | play(script: cli.FileOrDash, PlayOptions)  // follow a script, or - for standard input

data PlayOptions {
  seed: Int = 1,  // fixes what the network does
}

Command is cli.Cli

fn play_script(file: cli.FileOrDash, seed: Int) -> u8 {
  input = io.reader_or_stdin(file.path()).read_all() catch e { return io.report(2, "tablets: {e}") }
  text = input.utf8() else return io.report(2, "tablets: the script isn't UTF-8")
  parsed = script.parse(text) catch mistake {
    message = system.unquoted_line(mistake.message)
    return io.report(2, "tablets: line {mistake.line_number}: {message}")
  }

  var contest = Contest.new(parsed.roster, seed)
  for step in parsed.steps {
    for line in contest.perform(step) { Console.print(line) }
  }

  0
}

fn main() -> u8 {
  command = cli.read<Command>("tablets") catch e { return cli.report(e) }
  match command {
    :play(file, options) => play_script(file, options.seed)
  }
}
