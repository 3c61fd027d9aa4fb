const home = 0
const mill = 1

// Every trip takes 10 minutes.
fn village(others: [Place] = []) -> Town {
  Town.new([Place { name: "Home" }, Place { name: "Mill" }] + others, (_, _) => 10)
}

fn shift(hours: Hours) -> Commitment { Commitment { place: "Mill", hours } }

fn ada(take commitments: List<Commitment> = []) -> Character {
  Character { name: "Ada", home: "Home", commitments }
}

fn diary_of(town: Town, person: Character, days: DayCount = 1) -> Diary {
  grow(town, [person], days).diaries[0]
}

// Each entry's start and kind.
fn outline(diary: Diary) -> List<(Int, Kind)> {
  diary.entries.map(entry => (entry.start, entry.kind))
}

test "someone with nothing to do stays at home" {
  expect diary_of(village(), ada(), 3).entries
    == [Entry { start: 0, end: 3 * 1440, kind: :stay(home, :at_home) }]
}

test "a worker leaves just in time, and comes home afterward" {
  expect outline(diary_of(village(), ada([shift(Hours.weekdays(at(9), at(17)))]))) == [
    (0, :stay(home, :at_home)),
    (at(8, 50), :trip(home, mill)),
    (at(9), :stay(mill, :commitment(0))),
    (at(17), :trip(mill, home)),
    (at(17, 10), :stay(home, :at_home)),
  ]
}

test "a night worker's diary begins and ends at work" {
  diary = diary_of(village(), ada([shift(Hours.daily(at(22), at(6)))]))
  expect diary.entries.first() == Entry { start: 0, end: at(6), kind: :stay(mill, :commitment(0)) }
  expect diary.entries.last()
    == Entry { start: at(22), end: 1440, kind: :stay(mill, :commitment(0)) }
}

test "a diary ends partway through the trip to the next day's commitment" {
  diary = diary_of(village(), ada([shift(Hours.once(1, at(0, 4), at(6)))]))
  expect diary.entries.last() == Entry { start: at(23, 54), end: 1440, kind: :trip(home, mill) }
}

test "a short break is spent waiting" {
  person = ada([shift(Hours.daily(at(9), at(12))), shift(Hours.daily(at(12, 30), at(17)))])
  expect diary_of(village(), person).at(at(12))
    == Entry { start: at(12), end: at(12, 30), kind: :stay(mill, :waiting) }
}

fn refusal(person: Character) -> Text {
  _ = diary_of(village(), person) catch e { return "{e}" }
  "none"
}

test "a refusal says whose plans are impossible, and why" {
  expect refusal(Character { name: "Bo", home: "Barge" })
    == "Bo needs a place named Barge, and the town has none"

  nap = Commitment { place: "Home", hours: Hours.once(1, at(8), at(8, 55)) }
  expect refusal(ada([shift(Hours.daily(at(9), at(17))), nap]))
    == "Ada can't get from commitment 1 to commitment 0 by day 1 (tuesday) 09:00"
}
