import server/scenarios
import ./main { expect_mistake }

const header = "judges hana bo cy  # The first is the head judge.\n\nentrants Ada Ben\n"

fn step_of(line: Str) -> Step { parse(header + line).steps[0] }

pub fn mistake_in(text: Str) -> Text {
  _ = parse(text) catch mistake { return "{mistake.line_number}: {mistake.message}" }
  "none"
}

expect parse(header).roster == Roster { judges: ["hana", "bo", "cy"], entrants: ["Ada", "Ben"] }

test step_of {
  "score bo Ben -3"         => :score(1, 1, 1, -3)
  "score bo Ada 8 for cy"   => :score(1, 2, 0, 8)
  "sign cy"                 => :sign(2)
  "withdraw cy Ben"         => :withdraw(2, 1)
  "seal hana final"         => :seal(0, "final", none)
  "seal hana a cy=2 hana=1" => :seal(0, "a", [1, 0, 2])
  "seal hana a#2 bo=1 # b"  => :seal(0, "a#2", [0, 1, 0])
  "certify hana final"      => :certify(0, "final", none)
  "certify hana a cy=2"     => :certify(0, "a", [0, 0, 2])
  "show cy"                 => :show(2, none)
  "show cy final"           => :show(2, "final")
  "cards cy"                => :cards(2, none)
  "cards cy final"          => :cards(2, "final")
  "log bo"                  => :log(1)
  "network"                 => :network(Conditions { loss: 0, repeat: 0, max_delay: 1 })
  "network delay=4 loss=20" => :network(Conditions { loss: 20, repeat: 0, max_delay: 4 })
  "network repeat=100"      => :network(Conditions { loss: 0, repeat: 100, max_delay: 1 })
  "split bo cy"             => :split([1, 2])
  "  join\tcy\r\n"          => :join([2])
  "wait 5"                  => :wait(5)
  "sync"                    => :sync(10_000)
  "sync 20"                 => :sync(20)
  "crash bo"                => :crash(1, none)
  "crash bo saving 0"       => :crash(1, 0)
  "restart bo"              => :restart(1)
}

test mistake_in {
  ""                               => "1: expected the judges and the entrants"
  "entrants Ada"                   => "1: expected judges NAME..."
  "judges bo\nentrants"            => "2: expected entrants NAME..."
  "judges bo bo"                   => "1: bo is listed twice"
  "judges b=o"                     => "1: the name b=o can't have an = in it"
  header + "dance"                 => "4: dance isn't a step"
  header + "split"                 => "4: expected split TABLET..."
  header + "score di Ada 1"        => "4: di isn't a judge"
  header + "score bo Al 1"         => "4: Al isn't an entrant"
  header + "withdraw bo Al"        => "4: Al isn't an entrant"
  header + "withdraw hana Ada Ben" => "4: expected withdraw TABLET ENTRANT"
  header + "score bo Ada 8.5"      => "4: '8.5' isn't a whole number of up to 64 bits"
  header + "seal hana bo=1"        => "4: expected the seal's name before bo=1"
  header + "certify hana bo=1"     => "4: expected the seal's name before bo=1"
  header + "seal hana a bo"        => "4: expected bo=NUMBER"
  header + "seal hana a bo=1 bo=2" => "4: bo is given twice"
  header + "seal hana a bo=-1"     => "4: -1 isn't from 0 to 2^56"
  header + "network loss=101"      => "4: 101 isn't from 0 to 100"
  header + "network delay=0"       => "4: the delay has to be at least 1"
}

test "a script that can't be read isn't started" with scenarios {
  expect_mistake(["judges bo", "entrants Ada", "score bo Ada 1", "wait"], 4, "expected wait TICKS")
}
