// The command line. It exits with 1 if a random run breaks a rule, and with 2 if its arguments or
// its script can't be read.
import cli
import io
import system
import ./play { Contest }
import ./script
import ./stress { Count, Run, Shape }

// Simulates judging tablets that sync their scores and seal rankings.
type Command =
  | play(script: cli.FileOrDash, PlayOptions)  // follow a script, or - for standard input
  | random(RandomOptions)  // play made-up contests full of faults, and check the rules

data PlayOptions {
  seed: Int = 1,  // fixes what the network does
}

data RandomOptions {
  seed: Int = 1,        // the first run's seed
  runs: Count = 1,      // how many seeds to try
  judges: Count = 4,    // how many judges, each with a tablet
  entrants: Count = 5,  // how many entrants
  steps: Size = 300,    // how many steps in each run
  script: Bool,         // print the run as a script for play
  quick: Bool,          // reread old records less often, which can miss a brief change
  signing: Bool,        // have judges sign their cards, and the head judge certify
}
  where seed <= Int.max_value() - (runs - 1), "--seed is too large for that many runs",
    runs == 1 or not script, "--script prints just one run"

Command is cli.Cli

fn play_script(file: cli.FileOrDash, seed: Int) -> u8 {
  input = io.reader_or_stdin(file.path()).read_all() catch e { return io.report(2, "tablets: {e}") }
  text = input.utf8() else return io.report(2, "tablets: the script isn't UTF-8")
  parsed = script.parse(text) catch mistake {
    message = system.unquoted_line(mistake.message)
    return io.report(2, "tablets: line {mistake.line_number}: {message}")
  }

  var contest = Contest.new(parsed.roster, seed)
  for step in parsed.steps {
    for line in contest.perform(step) { Console.print(line) }
  }

  0
}

fn play_random(options: RandomOptions, make_run: fn(Shape, Int) -> Run) -> u8 {
  shape = Shape {
    judges: options.judges,
    entrants: options.entrants,
    steps: options.steps,
    is_quick: options.quick,
    has_signing: options.signing,
  }

  for offset in 0..options.runs {
    seed = options.seed + offset
    run = make_run(shape, seed)
    Console.print(
      if options.script { run.script.join("\n") } else { "seed {seed}: {run.summary()}" }
    )
    if run.breach is not none { return 1 }
  }

  0
}

fn main() -> u8 {
  // The exit code is 1 exactly when a random run has broken a rule.
  claim (result == 1) == any stress.run returned run { run.breach is not none }

  command = cli.read<Command>("tablets") catch e { return cli.report(e) }
  match command {
    :play(file, options) => play_script(file, options.seed)
    :random(options) => play_random(options, (shape, seed) => stress.run(shape, seed))
  }
}
