// Sealing and showing a seal, through scripts.
import server/scenarios
import ./edits { TabletId }
import ./main { expect_play }
import ./play { Contest }
import ./stress { Shape, script_of }

test "a refusal says why, and leaves the name free" with scenarios {
  expect_play(
    [
      "split hana",
      "score bo Ada 1",
      "score hana Ada 2",
      "seal bo final",
      "seal hana final bo=1 cy=4",
      "show hana final",
      "seal hana final",
      "seal hana final bo=0",
    ],
    [
      "bo#1 sets bo's score for Ada to 1, having seen hana=0 bo=0 cy=0",
      "hana#1 sets hana's score for Ada to 2, having seen hana=0 bo=0 cy=0",
      "bo refuses to seal final: only hana, the head judge, can seal",
      "hana refuses to seal final: it lacks bo#1; it lacks cy#1 to cy#4",
      "hana holds no seal named final",
      "hana seals final at hana=1 bo=0 cy=0",
      "hana refuses to seal final: it's already sealed at hana=1 bo=0 cy=0",
    ],
  )
}

test "a refusal names every gap, of both kinds" with scenarios {
  expect_play(
    [
      "score bo Ada 1",
      "score cy Ada 2",
      "score cy Ada 3",
      "sync",
      "score hana Ada 4",
      "seal hana final hana=3",
    ],
    [
      "bo#1 sets bo's score for Ada to 1, having seen hana=0 bo=0 cy=0",
      "cy#1 sets cy's score for Ada to 2, having seen hana=0 bo=0 cy=0",
      "cy#2 sets cy's score for Ada to 3, having seen hana=0 bo=0 cy=1",
      "in sync at tick 3",
      "hana#1 sets hana's score for Ada to 4, having seen hana=0 bo=1 cy=2",
      "hana refuses to seal final: it lacks hana#2 to hana#3; "
        + "hana#1 depends on bo#1, outside the cut; "
        + "hana#1 depends on cy#1 to cy#2, outside the cut",
    ],
  )
}

test "each seal is shown at its own cut, whichever was sealed last" with scenarios {
  expect_play(
    [
      "score hana Ada 1",
      "seal hana heat",
      "score hana Ada 2",
      "seal hana final",
      "seal hana empty hana=0",
      "sync",
      "restart bo",
      "show bo heat",
      "show bo final",
      "show bo empty",
      "seal hana heat",
      "log bo",
    ],
    [
      "hana#1 sets hana's score for Ada to 1, having seen hana=0 bo=0 cy=0",
      "hana seals heat at hana=1 bo=0 cy=0",
      "hana#2 sets hana's score for Ada to 2, having seen hana=1 bo=0 cy=0",
      "hana seals final at hana=2 bo=0 cy=0",
      "hana seals empty at hana=0 bo=0 cy=0",
      "in sync at tick 4",
      "bo restarts from 5 records",
      "heat on bo, sealed at hana=1 bo=0 cy=0",
      "  place  entrant  total  hana  bo  cy",
      "      1  Ada          1     1   -   -",
      "final on bo, sealed at hana=2 bo=0 cy=0",
      "  place  entrant  total  hana  bo  cy",
      "      1  Ada          2     2   -   -",
      "empty on bo, sealed at hana=0 bo=0 cy=0",
      "  place  entrant  total  hana  bo  cy",
      "      1  Ada          0     -   -   -",
      "hana refuses to seal heat: it's already sealed at hana=1 bo=0 cy=0",
      "bo holds 2 edits and 3 seals",
      "  hana#1 sets hana's score for Ada to 1, having seen hana=0 bo=0 cy=0",
      "  hana#2 sets hana's score for Ada to 2, having seen hana=1 bo=0 cy=0",
      "  heat at hana=1 bo=0 cy=0",
      "  final at hana=2 bo=0 cy=0",
      "  empty at hana=0 bo=0 cy=0",
    ],
  )
}

test "a seal that was saved just before a crash still counts" with scenarios {
  expect_play(
    [
      "crash hana saving 1",
      "seal hana final",
      "seal hana final",
      "score hana Ada 1",
      "show hana",
      "log hana",
      "restart hana",
      "network loss=100",
      "sync 5",
      "network",
      "crash cy saving 0",
      "wait 9",
      "log bo",
    ],
    [
      "hana crashes before confirming final",
      "hana is down",
      "hana is down",
      "hana is down",
      "hana is down",
      "hana restarts from 1 record",
      "still not in sync at tick 5",
      "cy crashes while saving",
      "bo holds 0 edits and 1 seal",
      "  final at hana=0 bo=0 cy=0",
    ],
  )
}

// What `show` should print for a seal, whichever tablet it's on.
data Shown { cut: Text, body: List<Text> }

// Returns how many names were sealed.
fn check_shows(seed: Int) -> Int {
  made_up = stress.run(Shape { judges: 3, entrants: 2, steps: 120 }, seed)
  parsed = script_of(made_up)
  var contest = Contest.new(parsed.roster, seed), first_shown = Map<Text, Shown>()
  var has_shown = Set<(TabletId, Text)>()
  for step in parsed.steps {
    _ = contest.perform(step)
    if step is :seal(_, name, some(cut)) and not first_shown.has(name) {
      // The head judge's journal says whether it was sealed, even if the tablet then crashed.
      if contest.venue.devices[0].journal.last() is some(:sealed(made)) and made.name == name {
        first_shown[name] = Shown { cut: "j1={cut[0]} j2={cut[1]} j3={cut[2]}", body: [] }
      }
    }

    for on in contest.venue.running() {
      for name in first_shown.keys() {
        lines = contest.perform(:show(on, name))
        if lines == ["j{on + 1} holds no seal named {name}"] {
          expect not has_shown.has((on, name))
          continue
        }

        has_shown.add((on, name))
        edit first = first_shown[name]
        if first.body.is_empty() { first.body = lines[1..] }
        expect lines == ["{name} on j{on + 1}, sealed at {first.cut}"] + first.body
      }
    }
  }

  expect has_shown.size == 3 * first_shown.size
  first_shown.size
}

test "a seal is printed the same on every tablet, after every step" (seed: Int) {
  _ = check_shows(seed)
}

test "that holds in a contest with several seals" { expect check_shows(1) >= 3 }
