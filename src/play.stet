// Carries out a script's steps, and chooses what to tell of each. All the wording is in
// report.stet.
import ./edits { TabletId, Vector, head }
import ./ledger { Ledger }
import ./report { View, section }
import ./script { Roster, Step }
import ./venue { Outcome, Venue, comes_after }

pub type Contest { pub readonly roster: Roster, pub readonly venue: Venue }
  // So the rules in agreement.stet hold between any two steps of a script.
  claim every method { comes_after(@venue, old @venue) }

pub fn Contest.new(take roster: Roster, seed: Int) -> Contest {
  Contest { venue: Venue.new(roster.judges.size, roster.entrants.size, seed), roster }
}

pub fn Contest.ledger_of(self, on: TabletId) -> read Ledger {
  running = @venue.devices[on].tablet else panic("only a running tablet has a ledger")
  running.ledger
}

// Returns the lines to print.
pub fn Contest.perform(edit self, step: Step) -> List<Text> {
  match step {
    // These steps read the tablet's ledger. For an edit, it's the venue that finds the tablet down.
    :seal(on, ..) | :certify(on, ..) | :show(on, _) | :cards(on, _) | :log(on)
      if not @venue.is_up(on) => return [report.down_text(@roster, on)]
    :score(on, judge, entrant, points) => {
      outcome = @venue.enter_score(on, judge, entrant, points)
      return [report.outcome_text(@roster, on, outcome)]
    }
    :sign(on) => {
      outcome = @venue.sign(on) catch flaws {
        return [report.sign_refusal_text(@roster, on, flaws)]
      }

      return [report.outcome_text(@roster, on, outcome)]
    }
    :withdraw(on, entrant) => {
      outcome = @venue.withdraw(on, entrant) catch refusal {
        return [report.withdrawal_refusal_text(@roster, on, entrant, refusal)]
      }

      return [report.outcome_text(@roster, on, outcome)]
    }
    :seal(on, name, cut) => return @seal(on, name, cut, certifies: false)
    :certify(on, name, cut) => return @seal(on, name, cut, certifies: true)
    :show(on, name) => return @view_lines(:ranking, on, @ledger_of(on), name)
    :cards(on, name) => return @view_lines(:cards, on, @ledger_of(on), name)
    :log(on) => {
      held = @ledger_of(on)
      changes = held.edits_beyond(List.filled(held.logs.size, Size(0)))
      return report.log_lines(@roster, on, changes, held.seals)
    }
    :restart(on) => {
      @venue.restart(on)
      return [report.restart_text(@roster, on, @venue.devices[on].journal.size)]
    }
    :wait(ticks) => {
      were_up = @venue.running()
      for _ in 0..ticks { @venue.tick() }
      return @crashes_among(were_up)
    }
    :sync(max_ticks) => {
      were_up = @venue.running()
      is_in_sync = @venue.sync(max_ticks)
      return @crashes_among(were_up)
        + section(report.sync_text(is_in_sync, @venue.network.now), @unreachable_lines())
    }
    :network(conditions) => @venue.set_conditions(conditions)
    :split(tablets) => @venue.split(tablets)
    :join(tablets) => @venue.join(tablets)
    :crash(on, none) => @venue.crash(on)
    :crash(on, some(written)) => @venue.crash_in_next_save(on, written)
  }

  []
}

fn Contest.crashes_among(self, were_up: [TabletId]) -> List<Text> {
  were_up.filter(id => not @venue.is_up(id)).map(id => report.crash_text(@roster, id))
}

// Being in sync says nothing of a tablet that's down, or out of contact with the head judge's.
fn Contest.unreachable_lines(self) -> List<Text> {
  var lines = List<Text>()
  for on in 0..@roster.judges.size {
    if not @venue.is_up(on) {
      lines.push(report.down_text(@roster, on))
    } else if not @venue.network.connects(on, head) {
      lines.push(report.out_of_contact_text(@roster, on))
    }
  }

  lines
}

fn Contest.seal(edit self, on: TabletId, name: Str, given: Vector?, certifies: Bool) -> List<Text> {
  // Only a confirmed `certify` says what's left out, and it always does.
  claim (report.left_out_lines called) == (certifies and Venue.seal returned :confirmed(_))

  cut = given else @ledger_of(on).vector()
  outcome = @venue.seal(on, name, cut, certifies) catch refusal {
    return report.seal_refusal_lines(@roster, on, name, refusal)
  }

  section(report.outcome_text(@roster, on, outcome), @lines_under_seal(on, certifies, outcome))
}

fn Contest.lines_under_seal(self, on: TabletId, certifies: Bool, outcome: Outcome) -> List<Text> {
  // What's put into words is just what the new seal's own cut leaves out.
  claim before report.left_out_lines(_, named) {
    outcome is :confirmed(:sealed(made)) and named == @ledger_of(on).left_out_of(made.cut)
  }

  if certifies and outcome is :confirmed(:sealed(made)) {
    return report.left_out_lines(@roster, @ledger_of(on).left_out_of(made.cut))
  }

  []
}

// Looks at the cut of the seal with this name, or with no name, at all that the tablet holds.
fn Contest.view_lines(self, view: View, on: TabletId, held: Ledger, name: Text?) -> List<Text> {
  // The ranking, cards and cut that are put into words are those of the seal that was asked for.
  claim before report.ranking_lines(_, shown) {
    if name is some(wanted) { held.sealed_ranking(wanted) == shown }
  }

  claim before report.card_lines(_, shown) {
    if name is some(wanted) {
      held.seal_named(wanted) is some(seal) and held.cards_at(seal.cut) == shown
    }
  }

  claim before report.vector_text(_, cut) {
    if name is some(wanted) {
      any seal in held.seals { seal.name == wanted and seal.cut == cut }
    }
  }

  cut = match name {
    none => held.vector()
    some(wanted) =>
      held.seal_named(wanted)?.cut else return [report.no_seal_text(@roster, on, wanted)]
  }

  body = match view {
    :ranking => report.ranking_lines(@roster, held.ranking_at(cut))
    :cards => report.card_lines(@roster, held.cards_at(cut))
  }

  section(report.view_heading(@roster, view, on, name, cut), body)
}
