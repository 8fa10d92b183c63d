// Tests the command line, by running the real main on a simulated machine. The helpers at the top
// play a script in that way, for the tests of each subject, such as sealing.tests.
import server/scenarios { CommandResult, run_command }
import ./audit { Breach }

const readme: [u8] = embed "../README.md"
const first_example: [u8] = embed "../examples/first.txt"
const example: [u8] = embed "../examples/final.txt"
const example_output: [u8] = embed "../examples/final.out"

fn with_tool(scene: fn()) { scenarios.run(main, autostart: false, files: [], scene) }

// Plays these lines, and expects this output.
pub fn expect_script(lines: [Str], output: [Str]) {
  input = lines.join("\n")
  with_tool(() => {
    expect run_command("play -", input: input) == CommandResult { stdout: output.join("\n") + "\n" }
  })
}

// Plays these steps with three judges and one entrant, and expects this output.
pub fn expect_play(steps: [Str], output: [Str]) {
  expect_script(["judges hana bo cy", "entrants Ada"] + steps, output)
}

// Expects the script to be refused for a mistake on that line, with nothing played.
pub fn expect_mistake(lines: [Str], line_number: Int, message: Str) {
  input = lines.join("\n")
  with_tool(() => {
    expect run_command("play -", input: input)
      == CommandResult { exit_code: 2, stderr: "tablets: line {line_number}: {message}\n" }
  })
}

// As README.md sets off a sample: indented, and between blank lines.
fn as_sample(text: Str) -> Text {
  "\n\n" + text.lines().map(line => "    {line}\n").join("") + "\n"
}

test "README.md shows the first example, and all that it prints" with scenarios {
  with_tool(() => {
    scenarios.write_file("first.txt", first_example)
    played = run_command("play first.txt")
    expect played.exit_code == 0 and played.stderr == ""
    expect readme.contains(as_sample(first_example.utf8_lossy()))
    expect readme.contains(as_sample(played.stdout))
  })
}

test "the example" with scenarios {
  with_tool(() => {
    scenarios.write_file("final.txt", example)
    expect run_command("play final.txt") == CommandResult { stdout: example_output.utf8_lossy() }
  })
}

test "a file may have a byte-order mark, CR LF and any kind of space, and case counts"
    with scenarios {
  lines = [
    "\u{feff}judges\u{a0}hana",
    "entrants\tAda\u{3000}ada",
    "score hana ada 3",
    "seal hana final",
    "score hana Ada 4",
    "seal hana Final",
    "show hana final",
    "show hana FINAL",
  ]
  output = [
    "hana#1 sets hana's score for ada to 3, having seen hana=0",
    "hana seals final at hana=1",
    "hana#2 sets hana's score for Ada to 4, having seen hana=1",
    "hana seals Final at hana=2",
    "final on hana, sealed at hana=1",
    "  place  entrant  total  hana",
    "      1  ada          3     3",
    "      2  Ada          0     -",
    "hana holds no seal named FINAL",
  ]
  with_tool(() => {
    scenarios.write_file("heat.txt", lines.join("\r\n") + "\r\n")
    expect run_command("play heat.txt") == CommandResult { stdout: output.join("\n") + "\n" }
  })
}

test "a script that can't be found is reported" with scenarios {
  with_tool(() => {
    expect run_command("play x")
      == CommandResult { exit_code: 2, stderr: "tablets: \"x\": no such file or folder\n" }
  })
}

test "random runs, and the options that can't go together" with scenarios {
  with_tool(() => {
    summaries = run_command("random --seed 7 --runs 2 --steps 40")
    expect summaries.exit_code == 0
    expect summaries.stdout.lines().map(line => line.cut(',').0) == ["seed 7: ok", "seed 8: ok"]

    printed = run_command("random --seed 7 --steps 40 --script").stdout
    expect run_command("play - --seed 7", input: printed).stdout.contains("in sync")

    expect run_command("random --script --runs 2").exit_code == 2
    expect run_command("random --seed 9223372036854775807 --runs 2").exit_code == 2
    expect run_command("random --judges 0").exit_code == 2
  })
}

test "the seed and the sizes on the command line are the ones that are played" with scenarios {
  shape = Shape { judges: 2, entrants: 3, steps: 60 }
  made_up = stress.run(shape, 7)
  input = made_up.script.join("\n") + "\n"
  with_tool(() => {
    command = "random --seed 7 --judges 2 --entrants 3 --steps 60"
    expect run_command("{command} --script") == CommandResult { stdout: input }
    expect run_command("{command} --runs 2").stdout
      == "seed 7: {made_up.summary()}\nseed 8: {stress.run(shape, 8).summary()}\n"

    played = run_command("play - --seed 7", input: input).stdout
    expect played.lines().has("in sync at tick {made_up.contest.venue.network.now}")
    expect played != run_command("play -", input: input).stdout
  })
}

test "a long run prints the same with either audit" with scenarios {
  set_time_limit(120s)
  command = each("random", "random --quick")
  with_tool(() => {
    expect run_command("{command} --seed 1 --steps 3000") == CommandResult {
      stdout: "seed 1: ok, 988 edits, 5 seals, 169 crashes, "
        + "14,345 messages (4,678 repeated, 10,759 lost)\n",
    }
  })
}

test "each seed with --signing prints what it always has" with scenarios {
  output = [
    "seed 7: ok, 205 edits, 5 seals, 35 crashes, 2,659 messages (562 repeated, 2,268 lost)",
    "seed 8: ok, 224 edits, 5 seals, 32 crashes, 2,936 messages (529 repeated, 1,591 lost)",
    "seed 9: ok, 209 edits, 5 seals, 33 crashes, 2,804 messages (68 repeated, 1,392 lost)",
  ]
  with_tool(() => {
    expect run_command("random --signing --seed 7 --runs 3 --steps 600")
      == CommandResult { stdout: output.join("\n") + "\n" }
  })
}

test "a run is quick only if --quick is given" {
  quick = each(false, true)
  options = RandomOptions { steps: 0, script: false, quick, signing: false }
  exit_code = play_random(options, (shape, seed) => {
    expect shape.is_quick == quick
    stress.run(shape, seed)
  })

  expect exit_code == 0
}

test "--signing works with the other options" with scenarios {
  shape = Shape { judges: 2, entrants: 3, steps: 60, has_signing: true }
  command =
    "{each("random", "random --quick")} --signing --seed 7 --judges 2 --entrants 3 --steps 60"
  made_up = stress.run(shape, 7)
  with_tool(() => {
    expect run_command("{command} --script")
      == CommandResult { stdout: made_up.script.join("\n") + "\n" }
    expect run_command("{command} --runs 2").stdout
      == "seed 7: {made_up.summary()}\nseed 8: {stress.run(shape, 8).summary()}\n"
  })
}

// The tablets never break a rule, so this plants a breach in the run whose seed is 8.
fn broken_at_seed_8(shape: Shape, seed: Int) -> Run {
  Run { ..stress.run(shape, seed), breach: if seed == 8 { Breach.forgot } else { none } }
}

test "random stops at a run that breaks a rule, and exits with 1" {
  options = RandomOptions {
    seed: 7,
    runs: 3,
    judges: 1,
    steps: 0,
    script: false,
    quick: false,
    signing: false,
  }

  expect play_random(options, broken_at_seed_8) == 1
  expect Console.print.calls.map(call => call.args.t) == [
    "seed 7: ok, 0 edits, 0 seals, 1 crash, 0 messages (0 repeated, 0 lost)",
    "seed 8: BROKEN at line 7: a tablet has lost an edit or a seal",
  ]
}

test "random --script exits with 1 only if its run breaks a rule" {
  (seed, exit_code) = each((7, 0), (8, 1))
  options = RandomOptions { seed, steps: 5, script: true, quick: false, signing: false }
  expect play_random(options, broken_at_seed_8) == exit_code
}
