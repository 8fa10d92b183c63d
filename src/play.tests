import ./stress { Shape }

// What `show` should print for a seal, whichever tablet it's on.
data Shown { cut: Text, body: List<Text> }

// Returns how many names were sealed.
fn check_shows(seed: Int) -> Int {
  made_up = stress.run(Shape { judges: 3, entrants: 2, steps: 120 }, seed)
  parsed = script.parse(made_up.script.join("\n"))
  var contest = Contest.new(parsed.roster, seed), first_shown = Map<Text, Shown>()
  var has_shown = Set<(TabletId, Text)>()
  for step in parsed.steps {
    _ = contest.perform(step)
    if step is :seal(_, name, some(cut)) and not first_shown.has(name) {
      // The head judge's journal says whether it was sealed, even if the tablet then crashed.
      if contest.venue.devices[0].journal.last() is some(:sealed(made)) and made.name == name {
        first_shown[name] = Shown { cut: "j1={cut[0]} j2={cut[1]} j3={cut[2]}", body: [] }
      }
    }

    for on in contest.running() {
      for name in first_shown.keys() {
        lines = contest.perform(:show(on, name))
        if lines == ["j{on + 1} holds no seal named {name}"] {
          expect not has_shown.has((on, name))
          continue
        }

        has_shown.add((on, name))
        edit first = first_shown[name]
        if first.body.is_empty() { first.body = lines[1..] }
        expect lines == ["{name} on j{on + 1}, sealed at {first.cut}"] + first.body
      }
    }
  }

  expect has_shown.size == 3 * first_shown.size
  first_shown.size
}

test "a seal is printed the same on every tablet, after every step" (seed: Int) {
  _ = check_shows(seed)
}

test "that holds in a contest with several seals" { expect check_shows(1) >= 3 }
