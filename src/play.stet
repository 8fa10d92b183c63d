// Carries out a script's steps, and says what came of each.
import ./edits { TabletId, head }
import ./ledger { Ledger }
import ./report { section }
import ./script { Roster, Step }
import ./venue { Outcome, Venue, comes_after }

pub type Contest { pub readonly roster: Roster, pub readonly venue: Venue }
  // So the rules in agreement.stet hold between any two steps of a script.
  claim every method { comes_after(@venue, old @venue) }

pub fn Contest.new(take roster: Roster, seed: Int) -> Contest {
  Contest { venue: Venue.new(roster.judges.size, roster.entrants.size, seed), roster }
}

pub fn Contest.ledger_of(self, on: TabletId) -> read Ledger {
  running = @venue.devices[on].tablet else panic("only a running tablet has a ledger")
  running.ledger
}

// Returns the lines to print.
pub fn Contest.perform(edit self, step: Step) -> List<Text> {
  match step {
    :score(on, judge, entrant, points) => {
      outcome = @venue.enter_score(on, judge, entrant, points)
      return [report.outcome_text(@roster, on, outcome)]
    }
    :sign(on) => {
      outcome = @venue.sign(on) catch flaws {
        return [report.sign_refusal_text(@roster, on, flaws)]
      }

      return [report.outcome_text(@roster, on, outcome)]
    }
    :withdraw(on, entrant) => {
      outcome = @venue.withdraw(on, entrant) catch refusal {
        return [report.withdrawal_refusal_text(@roster, on, entrant, refusal)]
      }

      return [report.outcome_text(@roster, on, outcome)]
    }
    :seal(on, name, cut) | :certify(on, name, cut) => {
      running = @venue.devices[on].tablet else return [report.down_text(@roster, on)]
      return @seal(on, name, cut else running.ledger.vector(), certifies: step is :certify(..))
    }
    :show(on, name) => {
      running = @venue.devices[on].tablet else return [report.down_text(@roster, on)]
      return @show(@roster.judges[on], running.ledger, name)
    }
    :cards(on, name) => {
      running = @venue.devices[on].tablet else return [report.down_text(@roster, on)]
      return @cards(@roster.judges[on], running.ledger, name)
    }
    :log(on) => {
      running = @venue.devices[on].tablet else return [report.down_text(@roster, on)]
      return @log(@roster.judges[on], running.ledger)
    }
    :restart(on) => {
      @venue.restart(on)
      records = @venue.devices[on].journal.size.with_noun("record", "records")
      return ["{@roster.judges[on]} restarts from {records}"]
    }
    :wait(ticks) => {
      were_up = @venue.running()
      for _ in 0..ticks { @venue.tick() }
      return @crashes_among(were_up)
    }
    :sync(max_ticks) => {
      were_up = @venue.running()
      verdict = if @venue.sync(max_ticks) { "in sync" } else { "still not in sync" }
      return @crashes_among(were_up)
        + section("{verdict} at tick {@venue.network.now}", @left_out_lines())
    }
    :network(conditions) => @venue.set_conditions(conditions)
    :split(tablets) => @venue.split(tablets)
    :join(tablets) => @venue.join(tablets)
    :crash(on, none) => @venue.crash(on)
    :crash(on, some(written)) => @venue.crash_in_next_save(on, written)
  }

  []
}

fn Contest.crashes_among(self, were_up: [TabletId]) -> List<Text> {
  were_up.filter(id => not @venue.is_up(id)).map(id => "{@roster.judges[id]} crashes while saving")
}

// Being in sync says nothing of a tablet that's down, or out of contact with the head judge's.
fn Contest.left_out_lines(self) -> List<Text> {
  var lines = List<Text>()
  for on, tablet in @roster.judges {
    if not @venue.is_up(on) {
      lines.push(report.down_text(@roster, on))
    } else if not @venue.network.connects(on, head) {
      lines.push("{tablet} is out of contact with {@roster.judges[head]}")
    }
  }

  lines
}

fn Contest.seal(edit self, on: TabletId, name: Str, cut: [Size], certifies: Bool) -> List<Text> {
  // Only a confirmed `certify` says what's left out, and it always does.
  claim (report.uncounted_lines called) == (certifies and Venue.seal returned :confirmed(_))

  outcome = @venue.seal(on, name, cut, certifies) catch refusal {
    return report.seal_refusal_lines(@roster, on, name, refusal)
  }

  section(report.outcome_text(@roster, on, outcome), @lines_under_seal(on, certifies, outcome))
}

fn Contest.lines_under_seal(self, on: TabletId, certifies: Bool, outcome: Outcome) -> List<Text> {
  // What's put into words is just what the new seal's own cut leaves out.
  claim before report.uncounted_lines(_, named) {
    outcome is :confirmed(:sealed(made)) and named == @ledger_of(on).left_out_of(made.cut)
  }

  if certifies and outcome is :confirmed(:sealed(made)) {
    return report.uncounted_lines(@roster, @ledger_of(on).left_out_of(made.cut))
  }

  []
}

fn Contest.show(self, tablet: Str, held: Ledger, name: Text?) -> List<Text> {
  // The ranking and the cut that are put into words are those of the seal that was asked for.
  claim before report.ranking_lines(_, shown) {
    if name is some(wanted) { held.sealed_ranking(wanted) == shown }
  }

  claim before report.vector_text(_, cut) {
    if name is some(wanted) {
      any seal in held.seals { seal.name == wanted and seal.cut == cut }
    }
  }

  wanted = name else return section(
    "standings on {tablet}, not sealed, at {report.vector_text(@roster, held.vector())}",
    report.ranking_lines(@roster, held.ranking_at(held.vector())),
  )
  (some(seal), some(sealed)) = (held.seal_named(wanted), held.sealed_ranking(wanted))
    else return [no_seal_text(tablet, wanted)]
  section(
    "{wanted} on {tablet}, sealed at {report.vector_text(@roster, seal.cut)}",
    report.ranking_lines(@roster, sealed),
  )
}

fn Contest.cards(self, tablet: Str, held: Ledger, name: Text?) -> List<Text> {
  // The cards that are put into words are those at the cut of the seal that was asked for.
  claim before report.card_lines(_, shown) {
    if name is some(wanted) {
      held.seal_named(wanted) is some(seal) and held.cards_at(seal.cut) == shown
    }
  }

  wanted = name else return section(
    "cards on {tablet}, not sealed, at {report.vector_text(@roster, held.vector())}",
    report.card_lines(@roster, held.cards_at(held.vector())),
  )
  seal = held.seal_named(wanted) else return [no_seal_text(tablet, wanted)]
  section(
    "cards for {wanted} on {tablet}, sealed at {report.vector_text(@roster, seal.cut)}",
    report.card_lines(@roster, held.cards_at(seal.cut)),
  )
}

fn no_seal_text(tablet: Str, name: Str) -> Text { "{tablet} holds no seal named {name}" }

fn Contest.log(self, tablet: Str, held: Ledger) -> List<Text> {
  changes = held.edits_beyond(List.filled(held.logs.size, Size(0)))
  section(
    "{tablet} holds {changes.size.with_noun("edit", "edits")} "
      + "and {held.seals.size.with_noun("seal", "seals")}",
    changes.map(change => report.edit_text(@roster, change))
      + held.seals.map(seal => "{seal.name} at {report.vector_text(@roster, seal.cut)}"),
  )
}
