// What `wait` and `sync` do and say, through scripts.
import random
import server/scenarios
import ./main { expect_play, expect_script }
import ./play { Contest }
import ./stress { Shape, script_of }

test "wait counts its ticks, and sync says who crashed during it" with scenarios {
  expect_play(
    ["wait 3", "crash cy saving 0", "score bo Ada 1", "sync"],
    [
      "bo#1 sets bo's score for Ada to 1, having seen hana=0 bo=0 cy=0",
      "cy crashes while saving",
      "in sync at tick 4",
      "  cy is down",
    ],
  )
}

test "sync names each tablet that's down or out of contact with the head judge's" with scenarios {
  expect_script(
    [
      "judges hana bo cy di",
      "entrants Ada",
      "split di bo",
      "crash di",
      "sync",
      "join bo di",
      "sync",
      "restart di",
      "sync\n",
    ],
    [
      "in sync at tick 0",
      "  bo is out of contact with hana",
      "  di is down",
      "in sync at tick 0",
      "  di is down",
      "di restarts from 0 records",
      "in sync at tick 0",
    ],
  )
}

test "sync names them even if it gives up, and lost messages aren't lost contact" with scenarios {
  expect_play(
    ["network loss=100", "split cy", "score hana Ada 3", "sync 5"],
    [
      "hana#1 sets hana's score for Ada to 3, having seen hana=0 bo=0 cy=0",
      "still not in sync at tick 5",
      "  cy is out of contact with hana",
    ],
  )
}

test "sync goes by contact with the head judge's tablet even while that's down" with scenarios {
  expect_play(
    ["split hana bo", "crash hana saving 0", "score bo Ada 3", "sync"],
    [
      "bo#1 sets bo's score for Ada to 3, having seen hana=0 bo=0 cy=0",
      "hana crashes while saving",
      "in sync at tick 1",
      "  hana is down",
      "  cy is out of contact with hana",
    ],
  )
}

// Plays a made-up contest with syncs of every length among its steps. Returns how many tablets that
// "in sync" didn't name were compared with the head judge's.
fn check_syncs(seed: Int) -> Int {
  made_up = stress.run(Shape { judges: 4, entrants: 2, steps: 120 }, seed)
  parsed = script_of(made_up)
  var contest = Contest.new(parsed.roster, seed), rng = random.stream(seed, 2), compared = 0

  // For each tablet, the split that it's in, if any.
  var splits = List.filled(4, -1)
  for index, step in parsed.steps {
    _ = contest.perform(step)
    if step is :split(tablets) {
      for on in tablets { splits[on] = index }
    }

    if step is :join(tablets) {
      for on in tablets { splits[on] = -1 }
    }

    if rng.chance(0.7) { continue }

    lines = contest.perform(:sync(rng.below(30))).filter(line => not line.ends_with("saving"))
    logs = List.filled_by(4, on => contest.perform(:log(on)))
    var left_out = List<Text>()
    for on, log in logs {
      is_named = lines.any(line => line.starts_with("  j{on + 1} "))
      if lines[0].starts_with("in sync") and not is_named and logs[0] != ["j1 is down"] {
        expect log[0].cut(' ').1 == logs[0][0].cut(' ').1 and log[1..] == logs[0][1..]
        if on != 0 { compared += 1 }
      }

      if log == ["j{on + 1} is down"] {
        left_out.push("  j{on + 1} is down")
      } else if splits[on] != splits[0] {
        left_out.push("  j{on + 1} is out of contact with j1")
      }
    }

    expect lines[1..] == left_out
  }

  compared
}

test "sync names just those left out, and the rest hold what the head judge's does" (seed: Int) {
  _ = check_syncs(seed)
}

test "that holds in a contest that's often in sync" { expect check_syncs(1) >= 20 }
