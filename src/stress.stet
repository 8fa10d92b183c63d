// Makes up a contest that's full of faults, and plays it under audit. Each step is made as a line
// of a script, so that `play` can repeat the run.
//
// What a seed prints depends on the order of every draw from `rng`, even one whose value goes
// unused. Adding, moving or skipping a draw changes every seed's contest, and main.tests pins some.
import random
import ./audit { Audit, Breach }
import ./edits { EntrantId, TabletId, head }
import ./ledger { Ledger }
import ./play { Contest }
import ./report
import ./script { Directory, Roster }

pub type Count = Int where it >= 1

// A quick run plays the same contest, but only glances at a tablet after each step.
pub data Shape {
  judges: Count,
  entrants: Count,
  steps: Size,
  is_quick: Bool = false,
  has_signing: Bool = false,
}

// `script` ends at the step where the breach was noticed, if there was one.
pub data Run { script: List<Text>, contest: Contest, directory: Directory, breach: Breach? = none }

fn Run.new(take script: List<Text>, take contest: Contest) -> Run {
  Run { script, directory: Directory.new(contest.roster), contest }
}

// A run is split into rounds, each with its own name to seal. With signing there are fewer, since
// it takes many steps to get every card signed.
fn Shape.round_at(self, step_index: Size) -> Text {
  round_count = if @has_signing { 2 } else { 5 }
  "round{step_index * round_count / @steps + 1}"
}

type Phase = scoring | signing

// Scores that kept coming would leave no card signed for long. So between a round's seal and its
// certified result, the judges only finish their cards. Each tablet goes by its own seals.
fn Shape.phase_of(self, round: Str, held: Ledger) -> Phase {
  if not @has_signing or held.seal_named(round) is none { return :scoring }
  if held.seal_named(certified_name(round)) is none { :signing } else { :scoring }
}

fn certified_name(round: Str) -> Text { "{round}-certified" }

// The tablets never break a rule, so a test passes an `onlooker` who remembers another contest.
pub fn run(shape: Shape, seed: Int, take onlooker: Audit = Audit.new()) -> Run {
  claim if not shape.is_quick { Audit.glance never called }
  claim if result.breach is none { Run.play_out returned _ }

  roster = Roster {
    judges: List.filled_by(shape.judges, index => "j{index + 1}"),
    entrants: List.filled_by(shape.entrants, index => "e{index + 1}"),
  }

  var played = Run.new(
    [
      "# Play this with --seed {seed}.",
      "judges {roster.judges.join(" ")}",
      "entrants {roster.entrants.join(" ")}",
    ],
    Contest.new(roster, seed),
  )

  played.play_out(shape, seed, edit onlooker) catch breach { played.breach = breach }
  played
}

fn Run.play_out(edit self, shape: Shape, seed: Int, edit onlooker: Audit) {
  // A run passes only if every tablet passes a full audit after the closing sync.
  claim if succeeds { Audit.check_all_arrived returned _ }
  claim before Audit.check_all_arrived(_) {
    every on in 0..(old @contest).roster.judges.size {
      after Run.perform(_, _) returned _ { Audit.observe(id: on) returned _ }
    }
  }

  judges = copy @contest.roster.judges
  var rng = random.stream(seed, 1)  // The network has its own, so a replay needs only the lines.
  @perform("network loss={rng.below(60)} repeat={rng.below(40)} delay={rng.between(1, 10)}")
  for index in 0..shape.steps {
    (on, line) = choose_step(@contest, shape, shape.round_at(index), edit rng)
    @perform(line)
    if not @contest.venue.is_up(on) { continue }
    held = @contest.ledger_of(on)
    if shape.is_quick { onlooker.glance(on, held) } else { onlooker.observe(on, held) }
  }

  // With contact restored, everything has to reach everyone, though messages are still lost.
  @perform("join {judges.join(" ")}")
  for judge in judges { @perform("restart {judge}") }
  @perform("sync")
  if shape.has_signing { @certify_final(edit rng) }
  for on in 0..judges.size { onlooker.observe(on, @contest.ledger_of(on)) }
  onlooker.check_all_arrived()
  for seal in copy @contest.ledger_of(head).seals { @perform("show {judges[head]} {seal.name}") }
}

// Has every judge finish and sign, so that a result is certified even if the steps were too few to
// fill the cards. The tablets have to be running and in sync.
fn Run.certify_final(edit self, edit rng: random.Rng) {
  judges = copy @contest.roster.judges
  @perform("certify {judges[head]} early")  // This is usually refused.
  for on, judge in judges {
    flaws = @contest.ledger_of(on).flaws_of(on)
    for entrant in flaws.blanks + flaws.conflicts {
      @perform(own_score_step(@contest.roster, on, entrant, edit rng))
    }

    @perform("sign {judge}")
  }

  @perform("sync")
  @perform("certify {judges[head]} final")
  @perform("sync")
}

fn Run.perform(edit self, line: Str) {
  step = @directory.parse_step(line.words().list()) catch _ { panic("made a bad step") }
  _ = @contest.perform(step)
  @script.push(line)
}

// Returns a step, and the tablet to look at afterward.
fn choose_step(
  contest: Contest,
  shape: Shape,
  round: Str,
  edit rng: random.Rng,
) -> (TabletId, Text) {
  Roster { judges, entrants } = contest.roster
  on = rng.below(judges.size)
  tablet = judges[on]

  // Most steps don't use these two, but drawing them any later would change what each seed prints.
  other = judges[rng.below(judges.size)]
  entrant = entrants[rng.below(entrants.size)]
  if not contest.venue.is_up(on) {
    return (on, if rng.chance(0.5) { "restart {tablet}" } else { "wait 1" })
  }

  // Half of the steps are the phase's own work, and the rest are faults and waits.
  match (shape.phase_of(round, contest.ledger_of(on)), rng.below(100)) {
    (:scoring, 0..=24) => (on, "score {tablet} {entrant} {rng.between(0, 10)}")
    (:scoring, 25..=39) => (on, "score {tablet} {entrant} {rng.between(0, 10)} for {other}")
    (:scoring, 40..=49) => (head, "seal {judges[head]} {round} {choose_cut(contest, on, edit rng)}")
    (:signing, 0..=39) => (on, choose_card_step(contest, on, edit rng))
    (:signing, 40..=49) =>
      (head, "certify {judges[head]} {certified_name(round)} {choose_cut(contest, on, edit rng)}")
    (_, 50..=52) => (on, "split {tablet}")
    (_, 53..=54) => (on, "split {tablet} {other}")
    (_, 55..=69) => (on, "join {tablet}")
    (_, 70..=71) => (on, "crash {tablet}")
    (_, 72..=75) => (on, "crash {tablet} saving {rng.below(3)}")
    else => (on, "wait {rng.between(1, 8)}")
  }
}

// Signs the judge's card, though if it has flaws, it usually mends one instead.
fn choose_card_step(contest: Contest, on: TabletId, edit rng: random.Rng) -> Text {
  flaws = contest.ledger_of(on).flaws_of(on)
  if rng.choice(flaws.blanks + flaws.conflicts) is some(entrant) and rng.chance(0.9) {
    return own_score_step(contest.roster, on, entrant, edit rng)
  }

  "sign {contest.roster.judges[on]}"
}

fn own_score_step(roster: Roster, on: TabletId, entrant: EntrantId, edit rng: random.Rng) -> Text {
  "score {roster.judges[on]} {roster.entrants[entrant]} {rng.between(0, 10)}"
}

// What tablet `on` holds, which the head judge may lack, and sometimes with one count lowered.
fn choose_cut(contest: Contest, on: TabletId, edit rng: random.Rng) -> Text {
  var cut = contest.ledger_of(on).vector()
  if rng.chance(0.4) {
    lowered = rng.below(cut.size)
    cut[lowered] = rng.between(0, cut[lowered])
  }

  report.vector_text(contest.roster, cut)
}

pub fn Run.summary(self) -> Text {
  if @breach is some(breach) { return "BROKEN at line {@script.size}: {breach.message}" }
  held = @contest.ledger_of(head)
  traffic = @contest.venue.network.traffic
  "ok, {held.vector().sum().with_noun("edit", "edits")}, "
    + "{held.seals.size.with_noun("seal", "seals")}, "
    + "{@contest.venue.crash_count.with_noun("crash", "crashes")}, "
    + "{traffic.sent.with_noun("message", "messages")} "
    + "({traffic.repeated.with_commas()} repeated, {traffic.lost.with_commas()} lost)"
}
