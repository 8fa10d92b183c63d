// Reads a script: who takes part in a contest, and then what happens, with one step on each line.
// This is the grammar. lexer.stet finds a line's words, and names.stet says which names are the
// same.
import ./edits { EntrantId, TabletId, Vector }
import ./lexer { Invalid }
import ./names { appearance }
import ./network { Conditions, Delay, Percent }

// The first judge is the head judge.
pub data Roster { judges: List<Text>, entrants: List<Text> }

// A roster's names by their appearance, so that each is as quick to find however it's typed.
pub type Directory { judges: Map<Text, TabletId>, entrants: Map<Text, EntrantId> }

pub type Step =
  | score(on: TabletId, judge: TabletId, entrant: EntrantId, points: Int)
  | sign(TabletId)
  | withdraw(on: TabletId, entrant: EntrantId)
  | seal(on: TabletId, name: Text, cut: Vector?)  // With no cut, it's all that the tablet holds.
  | certify(on: TabletId, name: Text, cut: Vector?)
  | show(on: TabletId, seal: Text?)
  | cards(on: TabletId, seal: Text?)
  | log(TabletId)
  | network(Conditions)
  | split(List<TabletId>)
  | join(List<TabletId>)
  | wait(ticks: Size)
  | sync(max_ticks: Size)
  | crash(on: TabletId, written: Size?)
  | restart(TabletId)

pub data Script { roster: Roster, steps: List<Step> }

pub data Mistake { line_number: Int, message: Text }

const default_sync_ticks = 10_000

table Keyword | usage: Str {
  score       | "score TABLET ENTRANT POINTS [for JUDGE]"
  sign        | "sign TABLET"
  withdraw    | "withdraw TABLET ENTRANT"
  seal        | "seal TABLET NAME [TABLET=COUNT...]"
  certify     | "certify TABLET NAME [TABLET=COUNT...]"
  show        | "show TABLET [SEAL]"
  cards       | "cards TABLET [SEAL]"
  log         | "log TABLET"
  network     | "network [loss=PERCENT] [repeat=PERCENT] [delay=TICKS]"
  split       | "split TABLET..."
  join        | "join TABLET..."
  wait        | "wait TICKS"
  sync        | "sync [TICKS]"
  crash       | "crash TABLET [saving RECORDS]"
  restart     | "restart TABLET"
}

pub fn parse(text: Str) -> Script {
  var roster = Roster { judges: [], entrants: [] }, steps = List<Step>()
  var directory = Directory.new(roster), seal_names = Map<Text, Text>()
  lines = lexer.lines_of(text)
  for index, line in lines {
    {
      words = lexer.words_of(line)
      if words.is_empty() { continue }
      if roster.judges.is_empty() {
        roster.judges = parse_names("judges", words)
      } else if roster.entrants.is_empty() {
        roster.entrants = parse_names("entrants", words)
        directory = Directory.new(roster)
      } else {
        steps.push(with_first_spelling(directory.parse_step(words), edit seal_names))
      }
    } catch invalid {
      fail Mistake { line_number: index + 1, message: invalid.message }
    }
  }

  if roster.entrants.is_empty() {
    fail Mistake { line_number: lines.size + 1, message: "expected the judges and the entrants" }
  }

  Script { roster, steps }
}

// Tablets compare seals' names byte for byte, so each name reaches them as it was first typed.
fn with_first_spelling(take step: Step, edit by_appearance: Map<Text, Text>) -> Step {
  if edit step is :seal(_, name, _)
      | :certify(_, name, _)
      | :show(_, some(name))
      | :cards(_, some(name)) {
    name = by_appearance.get_or_insert(appearance(name), name)
  }

  step
}

fn parse_names(keyword: Str, words: [Str]) -> List<Text> {
  if words.size < 2 or words[0] != keyword {
    fail Invalid { message: "expected {keyword} NAME..." }
  }

  var listed = Set<Text>()
  for name in words[1..] {
    if name.has('=') {
      fail Invalid { message: "the name {name} can't have an = in it" }
    }

    if not listed.add(appearance(name)) { fail Invalid { message: "{name} is listed twice" } }
  }

  words[1..].map(name => "{name}")
}

pub fn Directory.new(roster: Roster) -> Directory {
  Directory { judges: positions_of(roster.judges), entrants: positions_of(roster.entrants) }
}

fn positions_of(names: [Text]) -> Map<Text, Size> {
  var positions = Map<Text, Size>()
  for at, name in names { positions[appearance(name)] = at }
  positions
}

pub fn Directory.parse_step(self, words: [Str]) -> Step {
  keyword = Keyword.from_name(words[0]) else fail Invalid { message: "{words[0]} isn't a step" }
  match (keyword, words[1..]) {
    (:score, [on, entrant, points]) =>
      :score(@judge(on), @judge(on), @entrant(entrant), parse_number(points))
    (:score, [on, entrant, points, "for", judge]) =>
      :score(@judge(on), @judge(judge), @entrant(entrant), parse_number(points))
    (:sign, [on]) => :sign(@judge(on))
    (:withdraw, [on, entrant]) => :withdraw(@judge(on), @entrant(entrant))
    (:seal, [on, name]) => :seal(@judge(on), parse_seal_name(name), none)
    (:seal, [on, name, ..]) => :seal(@judge(on), parse_seal_name(name), @parse_cut(words[3..]))
    (:certify, [on, name]) => :certify(@judge(on), parse_seal_name(name), none)
    (:certify, [on, name, ..]) =>
      :certify(@judge(on), parse_seal_name(name), @parse_cut(words[3..]))
    (:show, [on]) => :show(@judge(on), none)
    (:show, [on, name]) => :show(@judge(on), parse_seal_name(name))
    (:cards, [on]) => :cards(@judge(on), none)
    (:cards, [on, name]) => :cards(@judge(on), parse_seal_name(name))
    (:log, [on]) => :log(@judge(on))
    (:network, settings) => :network(parse_conditions(settings))
    (:split, [_, ..]) => :split(words[1..].map(name => @judge(name)))
    (:join, [_, ..]) => :join(words[1..].map(name => @judge(name)))
    (:wait, [ticks]) => :wait(parse_count(ticks))
    (:sync, []) => :sync(default_sync_ticks)
    (:sync, [ticks]) => :sync(parse_count(ticks))
    (:crash, [on]) => :crash(@judge(on), none)
    (:crash, [on, "saving", written]) => :crash(@judge(on), parse_count(written))
    (:restart, [on]) => :restart(@judge(on))
    else => fail Invalid { message: "expected {keyword.usage}" }
  }
}

fn Directory.judge(self, name: Str) -> TabletId {
  @judges.get(appearance(name)) else fail Invalid { message: "{name} isn't a judge" }
}

fn Directory.entrant(self, name: Str) -> EntrantId {
  @entrants.get(appearance(name)) else fail Invalid { message: "{name} isn't an entrant" }
}

// Without this, a seal whose name was forgotten would take part of its cut as the name.
fn parse_seal_name(word: Str) -> Text {
  if word.has('=') {
    fail Invalid { message: "expected the seal's name before {word}" }
  }

  word
}

fn Directory.parse_cut(self, words: [Str]) -> Vector {
  var cut: Vector = List.filled(@judges.size, 0)
  for name, count in parse_pairs(words) { cut[@judge(name)] = parse_count(count) }
  cut
}

fn parse_conditions(words: [Str]) -> Conditions {
  var conditions = Conditions {}
  for name, value in parse_pairs(words) {
    match name {
      "loss" => conditions.loss = parse_percent(value)
      "repeat" => conditions.repeat = parse_percent(value)
      "delay" => {
        conditions.max_delay = Delay.of(parse_number(value))
          else fail Invalid { message: "the delay has to be at least 1" }
      }
      else => fail Invalid { message: "expected {Keyword.network.usage}" }
    }
  }

  conditions
}

fn parse_pairs(words: [Str]) -> Map<Text, Text> {
  var pairs = Map<Text, Text>()
  for word in words {
    (typed, some(value)) = word.cut('=') else fail Invalid { message: "expected {word}=NUMBER" }
    name = appearance(typed)
    if pairs.has(name) { fail Invalid { message: "{name} is given twice" } }
    pairs[name] = value
  }

  pairs
}

fn parse_number(word: Str) -> Int {
  word.to_int() else fail Invalid { message: "'{word}' isn't a whole number of up to 64 bits" }
}

fn parse_count(word: Str) -> Size {
  Size.of(parse_number(word)) else fail Invalid { message: "{word} isn't from 0 to 2^56" }
}

fn parse_percent(word: Str) -> Percent {
  Percent.of(parse_number(word)) else fail Invalid { message: "{word} isn't from 0 to 100" }
}
