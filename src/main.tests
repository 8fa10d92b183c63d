// These tests run the real main on a simulated machine.
import server/scenarios { CommandResult, run_command }
import ./audit { Breach }

const example: [u8] = embed "../examples/final.txt"
const example_output: [u8] = embed "../examples/final.out"

fn with_tool(scene: fn()) { scenarios.run(main, autostart: false, files: [], scene) }

// Plays these lines, and expects this output.
pub fn expect_script(lines: [Str], output: [Str]) {
  input = lines.join("\n")
  with_tool(() => {
    expect run_command("play -", input: input) == CommandResult { stdout: output.join("\n") + "\n" }
  })
}

// Plays these steps with three judges and one entrant, and expects this output.
pub fn expect_play(steps: [Str], output: [Str]) {
  expect_script(["judges hana bo cy", "entrants Ada"] + steps, output)
}

// Expects the script to be refused for a mistake on that line, with nothing played.
pub fn expect_mistake(lines: [Str], line_number: Int, message: Str) {
  input = lines.join("\n")
  with_tool(() => {
    expect run_command("play -", input: input)
      == CommandResult { exit_code: 2, stderr: "tablets: line {line_number}: {message}\n" }
  })
}

test "the example" with scenarios {
  with_tool(() => {
    scenarios.write_file("final.txt", example)
    expect run_command("play final.txt") == CommandResult { stdout: example_output.utf8_lossy() }
  })
}

test "a name can't be sealed again by typing it in another way" with scenarios {
  again = each("cafe\u{301}", "caf\u{e9}\u{a0}", "caf\u{200b}\u{e9}")
  expect_play(
    [
      "score hana Ada 1",
      "seal hana caf\u{e9}",
      "score hana Ada 2",
      "seal hana {again}",
      "show hana {again}",
    ],
    [
      "hana#1 sets hana's score for Ada to 1, having seen hana=0 bo=0 cy=0",
      "hana seals caf\u{e9} at hana=1 bo=0 cy=0",
      "hana#2 sets hana's score for Ada to 2, having seen hana=1 bo=0 cy=0",
      "hana refuses to seal caf\u{e9}: it's already sealed at hana=1 bo=0 cy=0",
      "caf\u{e9} on hana, sealed at hana=1 bo=0 cy=0",
      "  place  entrant  total  hana  bo  cy",
      "      1  Ada          1     1   -   -",
    ],
  )
}

test "a script that can't be read isn't started" with scenarios {
  expect_mistake(["judges bo", "entrants Ada", "score bo Ada 1", "wait"], 4, "expected wait TICKS")
}

test "a script that can't be found is reported" with scenarios {
  with_tool(() => {
    expect run_command("play x")
      == CommandResult { exit_code: 2, stderr: "tablets: \"x\": no such file or folder\n" }
  })
}

test "a word like #12 is refused, and nothing is played" with scenarios {
  scored = "entrants Ada Ben\nscore bo Ada 5\nscore bo Ben 9\nwait 20"
  (lines, line_number, word) = each(
    ("entrants Ada #12 Ben\nshow hana\n", 2, "#12"),
    ("{scored}\nseal hana round #2 bo=1\n", 6, "#2"),
  )
  message = "{word} can't start with #, and a comment needs a space after its #"
  expect_mistake(["judges hana bo", lines], line_number, message)
}

test "a comment is a whole line, or follows a # that stands alone" with scenarios {
  expect_script(
    [
      "#Heat two",
      "judges hana bo # the panel, #1 is head",
      "entrants Ada no#12 #",
      "  #score bo Ada 5",
      "score hana no#12 4\t#\tfrom slip #7",
      "seal hana round#2 hana=1",
      "show hana round#2\n",
    ],
    [
      "hana#1 sets hana's score for no#12 to 4, having seen hana=0 bo=0",
      "hana seals round#2 at hana=1 bo=0",
      "round#2 on hana, sealed at hana=1 bo=0",
      "  place  entrant  total  hana  bo",
      "      1  no#12        4     4   -",
      "      2  Ada          0     -   -",
    ],
  )
}

test "a stray carriage return is refused, and nothing is played" with scenarios {
  (lines, line_number) = each(
    ("\nscore hana Ada 5\n# late slip\rscore hana Ben 9\nseal hana final\nshow hana final", 4),
    ("\rsync\nshow hana", 2),
  )
  message = "it has an unusual line ending"
  expect_mistake(["judges hana", "entrants Ada Ben{lines}\n"], line_number, message)
}

test "an unusual line ending with only spaces on one side does no harm" with scenarios {
  expect_script(
    [
      "judges hana\r",
      "entrants Ada Ben\r\r",
      "\u{c}",
      "# late slip\u{2028} ",
      "\rscore hana Ben 9 # checked\r",
      "show hana\r",
    ],
    [
      "hana#1 sets hana's score for Ben to 9, having seen hana=0",
      "standings on hana, not sealed, at hana=1",
      "  place  entrant  total  hana",
      "      1  Ben          9     9",
      "      2  Ada          0     -",
    ],
  )
}

test "random runs, and the options that can't go together" with scenarios {
  with_tool(() => {
    summaries = run_command("random --seed 7 --runs 2 --steps 40")
    expect summaries.exit_code == 0
    expect summaries.stdout.lines().map(line => line.cut(',').0) == ["seed 7: ok", "seed 8: ok"]

    printed = run_command("random --seed 7 --steps 40 --script").stdout
    expect run_command("play - --seed 7", input: printed).stdout.contains("in sync")

    expect run_command("random --script --runs 2").exit_code == 2
    expect run_command("random --seed 9223372036854775807 --runs 2").exit_code == 2
    expect run_command("random --judges 0").exit_code == 2
  })
}

test "the seed and the sizes on the command line are the ones that are played" with scenarios {
  shape = Shape { judges: 2, entrants: 3, steps: 60 }
  made_up = stress.run(shape, 7)
  input = made_up.script.join("\n") + "\n"
  with_tool(() => {
    command = "random --seed 7 --judges 2 --entrants 3 --steps 60"
    expect run_command("{command} --script") == CommandResult { stdout: input }
    expect run_command("{command} --runs 2").stdout
      == "seed 7: {made_up.summary()}\nseed 8: {stress.run(shape, 8).summary()}\n"

    played = run_command("play - --seed 7", input: input).stdout
    expect played.lines().has("in sync at tick {made_up.contest.venue.network.now}")
    expect played != run_command("play -", input: input).stdout
  })
}

test "a long run prints the same with either audit" with scenarios {
  set_time_limit(120s)
  command = each("random", "random --quick")
  with_tool(() => {
    expect run_command("{command} --seed 1 --steps 3000") == CommandResult {
      stdout: "seed 1: ok, 988 edits, 5 seals, 169 crashes, "
        + "14,345 messages (4,678 repeated, 10,759 lost)\n",
    }
  })
}

test "a run is quick only if --quick is given" {
  quick = each(false, true)
  options = RandomOptions { steps: 0, script: false, quick, signing: false }
  exit_code = play_random(options, (shape, seed) => {
    expect shape.is_quick == quick
    stress.run(shape, seed)
  })

  expect exit_code == 0
}

test "--signing works with the other options" with scenarios {
  shape = Shape { judges: 2, entrants: 3, steps: 60, has_signing: true }
  command =
    "{each("random", "random --quick")} --signing --seed 7 --judges 2 --entrants 3 --steps 60"
  made_up = stress.run(shape, 7)
  with_tool(() => {
    expect run_command("{command} --script")
      == CommandResult { stdout: made_up.script.join("\n") + "\n" }
    expect run_command("{command} --runs 2").stdout
      == "seed 7: {made_up.summary()}\nseed 8: {stress.run(shape, 8).summary()}\n"
  })
}

// The tablets never break a rule, so this plants a breach in the run whose seed is 8.
fn broken_at_seed_8(shape: Shape, seed: Int) -> Run {
  Run { ..stress.run(shape, seed), breach: if seed == 8 { Breach.forgot } else { none } }
}

test "random stops at a run that breaks a rule, and exits with 1" {
  options = RandomOptions {
    seed: 7,
    runs: 3,
    judges: 1,
    steps: 0,
    script: false,
    quick: false,
    signing: false,
  }

  expect play_random(options, broken_at_seed_8) == 1
  expect Console.print.calls.map(call => call.args.t) == [
    "seed 7: ok, 0 edits, 0 seals, 1 crash, 0 messages (0 repeated, 0 lost)",
    "seed 8: BROKEN at line 7: a tablet has lost an edit or a seal",
  ]
}

test "random --script exits with 1 only if its run breaks a rule" {
  (seed, exit_code) = each((7, 0), (8, 1))
  options = RandomOptions { seed, steps: 5, script: true, quick: false, signing: false }
  expect play_random(options, broken_at_seed_8) == exit_code
}

test "certify and cards share seal's names, however they're typed" with scenarios {
  expect_script(
    [
      "judges hana",
      "entrants Ada",
      "score hana Ada 5",
      "sign hana",
      "certify hana caf\u{e9}",
      "seal hana cafe\u{301} hana=1",
      "cards hana caf\u{200b}\u{e9}",
    ],
    [
      "hana#1 sets hana's score for Ada to 5, having seen hana=0",
      "hana#2 signs hana's card, having seen hana=1",
      "hana seals caf\u{e9} at hana=2",
      "hana refuses to seal caf\u{e9}: it's already sealed at hana=2",
      "cards for caf\u{e9} on hana, sealed at hana=2",
      "  hana signed with hana#2",
    ],
  )
}

test "a withdrawal is synced and logged, and a refused one saves nothing" with scenarios {
  expect_script(
    [
      "judges hana bo",
      "entrants Ada Zo\u{e9}",
      "withdraw hana Zoe\u{301}",
      "wait 20",
      "crash hana saving 0",
      "crash bo saving 0",
      "withdraw hana Zo\u{e9}",
      "withdraw bo Zo\u{e9}",
      "withdraw bo Ada",
      "log bo",
      "withdraw hana Ada",
      "crash bo",
      "withdraw bo Ada",
    ],
    [
      "hana#1 withdraws Zo\u{e9}, having seen hana=0 bo=0",
      "hana refuses to withdraw Zo\u{e9}: already withdrawn by hana#1",
      "bo refuses to withdraw Zo\u{e9}: only hana, the head judge, can withdraw an entrant",
      "bo refuses to withdraw Ada: only hana, the head judge, can withdraw an entrant",
      "bo holds 1 edit and 0 seals",
      "  hana#1 withdraws Zo\u{e9}, having seen hana=0 bo=0",
      "hana crashes before confirming the withdrawal",
      "bo is down",
    ],
  )
}

test "withdrawing an unknown entrant is a mistake, and nothing is played" with scenarios {
  lines = ["judges hana", "entrants Ada", "score hana Ada 5", "withdraw hana Zoe\n"]
  expect_mistake(lines, 4, "Zoe isn't an entrant")
}

test "a withdrawn entrant has no row and no conflict line, once the withdrawal arrives"
    with scenarios {
  expect_script(
    [
      "judges hana bo",
      "entrants Dov Ada Ben Cleo Bartholomew",
      "score bo Dov 20",
      "score hana Dov 19 for bo",
      "score bo Ada 6",
      "score hana Ada 7 for bo",
      "score hana Ben 7",
      "withdraw hana Bartholomew",
      "withdraw hana Dov",
      "show bo",
      "wait 20",
      "show bo",
    ],
    [
      "bo#1 sets bo's score for Dov to 20, having seen hana=0 bo=0",
      "hana#1 sets bo's score for Dov to 19, having seen hana=0 bo=0",
      "bo#2 sets bo's score for Ada to 6, having seen hana=0 bo=1",
      "hana#2 sets bo's score for Ada to 7, having seen hana=1 bo=0",
      "hana#3 sets hana's score for Ben to 7, having seen hana=2 bo=0",
      "hana#4 withdraws Bartholomew, having seen hana=3 bo=0",
      "hana#5 withdraws Dov, having seen hana=4 bo=0",
      "standings on bo, not sealed, at hana=0 bo=2",
      "  place  entrant      total  hana  bo",
      "      1  Dov             20     -  20",
      "      2  Ada              6     -   6",
      "      3  Ben              0     -   -",
      "      3  Cleo             0     -   -",
      "      3  Bartholomew      0     -   -",
      "standings on bo, not sealed, at hana=5 bo=2",
      "  place  entrant  total  hana  bo",
      "      1  Ada          7     -  *7",
      "      1  Ben          7     7   -",
      "      3  Cleo         0     -   -",
      "  * bo's score for Ada: 7 (hana#2) wins over 6 (bo#2)",
      "  withdrawn: Dov, Bartholomew",
    ],
  )
}

test "a withdrawal that was saved just before a crash still counts" with scenarios {
  expect_script(
    [
      "judges hana bo",
      "entrants Ada Ben",
      "crash hana saving 0",
      "withdraw hana Ben",
      "withdraw hana Ben",
      "restart hana",
      "crash hana saving 1",
      "withdraw hana Ben",
      "restart hana",
      "withdraw hana Ben",
      "wait 20",
      "withdraw bo Ben",
      "withdraw bo Ada",
      "score bo Ben 4",
      "log bo",
      "show bo",
    ],
    [
      "hana crashes before confirming the withdrawal",
      "hana is down",
      "hana restarts from 0 records",
      "hana crashes before confirming the withdrawal",
      "hana restarts from 1 record",
      "hana refuses to withdraw Ben: already withdrawn by hana#1",
      "bo refuses to withdraw Ben: only hana, the head judge, can withdraw an entrant",
      "bo refuses to withdraw Ada: only hana, the head judge, can withdraw an entrant",
      "bo#1 sets bo's score for Ben to 4, having seen hana=1 bo=0",
      "bo holds 2 edits and 0 seals",
      "  hana#1 withdraws Ben, having seen hana=0 bo=0",
      "  bo#1 sets bo's score for Ben to 4, having seen hana=1 bo=0",
      "standings on bo, not sealed, at hana=1 bo=1",
      "  place  entrant  total  hana  bo",
      "      1  Ada          0     -   -",
      "  withdrawn: Ben",
    ],
  )
}

test "an absentee needs no score once withdrawn" with scenarios {
  expect_script(
    [
      "judges hana bo",
      "entrants Ada Ben Cleo",
      "score hana Ada 9",
      "score hana Ben 7",
      "score bo Ada 9",
      "score bo Ben 8",
      "withdraw hana Cleo",
      "sign bo",
      "wait 20",
      "sign bo",
      "sign hana",
      "wait 20",
      "certify hana final",
      "wait 20",
      "show bo final",
      "cards bo final",
    ],
    [
      "hana#1 sets hana's score for Ada to 9, having seen hana=0 bo=0",
      "hana#2 sets hana's score for Ben to 7, having seen hana=1 bo=0",
      "bo#1 sets bo's score for Ada to 9, having seen hana=0 bo=0",
      "bo#2 sets bo's score for Ben to 8, having seen hana=0 bo=1",
      "hana#3 withdraws Cleo, having seen hana=2 bo=0",
      "bo refuses to sign: no score for Cleo",
      "bo#3 signs bo's card, having seen hana=3 bo=2",
      "hana#4 signs hana's card, having seen hana=3 bo=2",
      "hana seals final at hana=4 bo=3",
      "final on bo, sealed at hana=4 bo=3",
      "  place  entrant  total  hana  bo",
      "      1  Ada         18     9   9",
      "      2  Ben         15     7   8",
      "  withdrawn: Cleo",
      "cards for final on bo, sealed at hana=4 bo=3",
      "  hana signed with hana#4",
      "  bo signed with bo#3",
    ],
  )
}

test "no edit to a withdrawn entrant's score makes a judge sign again" with scenarios {
  expect_script(
    [
      "judges hana bo",
      "entrants Ada Ben",
      "score hana Ada 8",
      "score hana Ben 7",
      "sign hana",
      "score bo Ada 6",
      "score bo Ben 9",
      "sign bo",
      "score hana Ben 5 for bo",
      "wait 20",
      "cards hana",
      "withdraw hana Ben",
      "score hana Ben 0",
      "cards hana",
      "certify hana final",
    ],
    [
      "hana#1 sets hana's score for Ada to 8, having seen hana=0 bo=0",
      "hana#2 sets hana's score for Ben to 7, having seen hana=1 bo=0",
      "hana#3 signs hana's card, having seen hana=2 bo=0",
      "bo#1 sets bo's score for Ada to 6, having seen hana=0 bo=0",
      "bo#2 sets bo's score for Ben to 9, having seen hana=0 bo=1",
      "bo#3 signs bo's card, having seen hana=0 bo=2",
      "hana#4 sets bo's score for Ben to 5, having seen hana=3 bo=0",
      "cards on hana, not sealed, at hana=4 bo=3",
      "  hana signed with hana#3",
      "  bo must sign again: bo#3 doesn't cover hana#4; conflict over Ben",
      "hana#5 withdraws Ben, having seen hana=4 bo=3",
      "hana#6 sets hana's score for Ben to 0, having seen hana=5 bo=3",
      "cards on hana, not sealed, at hana=6 bo=3",
      "  hana signed with hana#3",
      "  bo signed with bo#3",
      "hana seals final at hana=6 bo=3",
    ],
  )
}

test "certify names only the blanks of those who aren't withdrawn" with scenarios {
  expect_script(
    [
      "judges hana bo cy di",
      "entrants Ada Ben Cleo",
      "withdraw hana Ben",
      "score hana Ada 3",
      "certify hana final",
    ],
    [
      "hana#1 withdraws Ben, having seen hana=0 bo=0 cy=0 di=0",
      "hana#2 sets hana's score for Ada to 3, having seen hana=1 bo=0 cy=0 di=0",
      "hana refuses to seal final: not every card is signed",
      "  hana has not signed; no score for Cleo",
      "  bo has not signed; no score for Ada, Cleo",
      "  cy has not signed; no score for Ada, Cleo",
      "  di has not signed; no score for Ada, Cleo",
    ],
  )
}

test "with everyone withdrawn, a card still has to be signed" with scenarios {
  expect_script(
    [
      "judges hana",
      "entrants Ada",
      "withdraw hana Ada",
      "certify hana final",
      "sign hana",
      "certify hana final",
      "show hana final",
    ],
    [
      "hana#1 withdraws Ada, having seen hana=0",
      "hana refuses to seal final: not every card is signed",
      "  hana has not signed",
      "hana#2 signs hana's card, having seen hana=1",
      "hana seals final at hana=2",
      "final on hana, sealed at hana=2",
      "  place  entrant  total  hana",
      "  withdrawn: Ada",
    ],
  )
}

test "a withdrawal counts only in the cuts that include it" with scenarios {
  expect_script(
    [
      "judges hana",
      "entrants Ada Ben",
      "score hana Ada 5",
      "seal hana heat",
      "withdraw hana Ben",
      "sign hana",
      "certify hana early hana=1",
      "certify hana final",
      "withdraw hana Ada",
      "restart hana",
      "show hana heat",
      "cards hana heat",
      "show hana final",
    ],
    [
      "hana#1 sets hana's score for Ada to 5, having seen hana=0",
      "hana seals heat at hana=1",
      "hana#2 withdraws Ben, having seen hana=1",
      "hana#3 signs hana's card, having seen hana=2",
      "hana refuses to seal early: not every card is signed",
      "  hana has not signed; no score for Ben",
      "hana seals final at hana=3",
      "hana#4 withdraws Ada, having seen hana=3",
      "hana restarts from 6 records",
      "heat on hana, sealed at hana=1",
      "  place  entrant  total  hana",
      "      1  Ada          5     5",
      "      2  Ben          0     -",
      "cards for heat on hana, sealed at hana=1",
      "  hana has not signed; no score for Ben",
      "final on hana, sealed at hana=3",
      "  place  entrant  total  hana",
      "      1  Ada          5     5",
      "  withdrawn: Ben",
    ],
  )
}

test "a cut can't keep a signature and drop the withdrawal that it relied on" with scenarios {
  expect_play(
    ["withdraw hana Ada", "wait 20", "sign bo", "wait 20", "certify hana final bo=1"],
    [
      "hana#1 withdraws Ada, having seen hana=0 bo=0 cy=0",
      "bo#1 signs bo's card, having seen hana=1 bo=0 cy=0",
      "hana refuses to seal final: bo#1 depends on hana#1, outside the cut",
    ],
  )
}

test "a withdrawn entrant's winning and losing scores stay in the log" with scenarios {
  expect_play(
    ["score bo Ada 6", "score cy Ada 7 for bo", "wait 20", "withdraw hana Ada", "log hana"],
    [
      "bo#1 sets bo's score for Ada to 6, having seen hana=0 bo=0 cy=0",
      "cy#1 sets bo's score for Ada to 7, having seen hana=0 bo=0 cy=0",
      "hana#1 withdraws Ada, having seen hana=0 bo=1 cy=1",
      "hana holds 3 edits and 0 seals",
      "  bo#1 sets bo's score for Ada to 6, having seen hana=0 bo=0 cy=0",
      "  cy#1 sets bo's score for Ada to 7, having seen hana=0 bo=0 cy=0",
      "  hana#1 withdraws Ada, having seen hana=0 bo=1 cy=1",
    ],
  )
}

const england = "\u{1f3f4}\u{e0067}\u{e0062}\u{e0065}\u{e006e}\u{e0067}\u{e007f}"
const scotland = "\u{1f3f4}\u{e0067}\u{e0062}\u{e0073}\u{e0063}\u{e0074}\u{e007f}"

test "the flags of England and Scotland are two names" with scenarios {
  expect_script(
    [
      "judges hana",
      "entrants {england} {scotland} Ada",
      "score hana \u{1f3f4}\u{fe0f}{scotland.trim_prefix("\u{1f3f4}")} 9",
      "seal hana heat{england}",
      "score hana Ada\u{e0067} 4",
      "seal hana heat{scotland}",
      "cards hana heat{scotland}",
    ],
    [
      "hana#1 sets hana's score for {scotland} to 9, having seen hana=0",
      "hana seals heat{england} at hana=1",
      "hana#2 sets hana's score for Ada to 4, having seen hana=1",
      "hana seals heat{scotland} at hana=2",
      "cards for heat{scotland} on hana, sealed at hana=2",
      "  hana has not signed; no score for {england}",
    ],
  )
}

test "a step for Scotland doesn't go to England" with scenarios {
  step = each("withdraw hana {scotland}\n", "score hana {scotland} 9\n")
  expect_mistake(["judges hana", "entrants {england} Ben", step], 3, "{scotland} isn't an entrant")
}

const ron = "\u{5e8}\u{5d5}\u{5df}"
const dana = "\u{5d3}\u{5e0}\u{5d4}"
const tal = "\u{5d8}\u{5dc}"
const mark = "\u{200e}"

test "show puts marks around right-to-left names, under its first line" with scenarios {
  expect_script(
    [
      "judges hana {ron}",
      "entrants Ben {dana} {tal}",
      "score hana {dana} 9",
      "score {ron} {dana} 6",
      "score hana {dana} 7 for {ron}",
      "score hana Ben 5",
      "withdraw hana {tal}",
      "wait 20",
      "show hana",
    ],
    [
      "hana#1 sets hana's score for {dana} to 9, having seen hana=0 {ron}=0",
      "{ron}#1 sets {ron}'s score for {dana} to 6, having seen hana=0 {ron}=0",
      "hana#2 sets {ron}'s score for {dana} to 7, having seen hana=1 {ron}=0",
      "hana#3 sets hana's score for Ben to 5, having seen hana=2 {ron}=0",
      "hana#4 withdraws {tal}, having seen hana=3 {ron}=0",
      "standings on hana, not sealed, at hana=4 {ron}=1",
      "  place  entrant  total  hana  {mark}{ron}{mark}",
      "      1  {mark}{dana}{mark}         16     9   *7",
      "      2  Ben          5     5    -",
      "  * {mark}{ron}{mark}'s score for {mark}{dana}{mark}: 7 (hana#2) wins over 6 ({mark}{ron}{mark}#1)",
      "  withdrawn: {mark}{tal}{mark}",
    ],
  )
}
