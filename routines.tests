import random
import ./tests/helpers { ada, diary_of, food, home, mill, outline, places_visited, shift, village }

const inn = 2

test "someone with nothing to do stays at home" {
  expect diary_of(village(), ada(), 3).entries
    == [Entry { start: 0, end: 3 * 1440, kind: :stay(home, :at_home) }]
}

test "a worker leaves just in time, and comes home afterward" {
  expect outline(diary_of(village(), ada([shift(Hours.weekdays(at(9), at(17)))]))) == [
    (0, :stay(home, :at_home)),
    (at(8, 50), :trip(home, mill)),
    (at(9), :stay(mill, :commitment(0))),
    (at(17), :trip(mill, home)),
    (at(17, 10), :stay(home, :at_home)),
  ]
}

test "a night worker's diary begins and ends at work" {
  diary = diary_of(village(), ada([shift(Hours.daily(at(22), at(6)))]))
  expect diary.entries.first() == Entry { start: 0, end: at(6), kind: :stay(mill, :commitment(0)) }
  expect diary.entries.last()
    == Entry { start: at(22), end: 1440, kind: :stay(mill, :commitment(0)) }
}

test "a diary ends partway through the trip to the next day's commitment" {
  diary = diary_of(village(), ada([shift(Hours.once(1, at(0, 4), at(6)))]))
  expect diary.entries.last() == Entry { start: at(23, 54), end: 1440, kind: :trip(home, mill) }
}

test "a short break is spent waiting" {
  person = ada([shift(Hours.daily(at(9), at(12))), shift(Hours.daily(at(12, 30), at(17)))])
  expect diary_of(village(), person).at(at(12))
    == Entry { start: at(12), end: at(12, 30), kind: :stay(mill, :waiting) }
}

test "a wait or a commitment that goes on for days is one stay" {
  town = village(minutes: 5 * 1440)
  expect outline(diary_of(town, ada([shift(Hours.once(3, at(9), at(9)))]), 4))
    == [(0, :stay(mill, :waiting)), (3 * 1440 + at(9), :stay(mill, :commitment(0)))]

  expect outline(diary_of(town, ada([shift(Hours.daily(at(9), at(9)))]), 4))
    == [(0, :stay(mill, :commitment(0)))]
}

test "someone who has gone to wait goes home from there, if that's a quicker way" {
  places = [Place { name: "Home" }, Place { name: "Mill" }, Place { name: "Inn" }]
  town =
    Town.new(places, (from, to) => if (from.name, to.name) == ("Inn", "Home") { 600 } else { 10 })
  breakfast = Commitment { place: "Inn", hours: Hours.once(0, at(7), at(8)) }
  expect outline(diary_of(town, ada([breakfast, shift(Hours.once(0, at(17), at(0)))])))[3..] == [
    (at(8), :trip(inn, mill)),
    (at(8, 10), :stay(mill, :waiting)),
    (at(8, 11), :trip(mill, home)),
    (at(8, 21), :stay(home, :at_home)),
    (at(16, 50), :trip(home, mill)),
    (at(17), :stay(mill, :commitment(1))),
  ]
}

fn with_inn(open: [Hours]) -> Town {
  village([Place { name: "Inn", purposes: ["food", "company"], open: copy open }])
}

fn outings(diary: Diary) -> List<Entry> {
  diary.entries.filter(entry => entry.kind is :stay(_, :outing(_)))
}

test "a place that's open just long enough is reached as it opens, days after the need is due" {
  diary = diary_of(with_inn([Hours.once(3, at(19), at(21))]), ada(needs: [food(60, 120)]), 5)
  evening = 3 * 1440 + at(19)
  expect outline(diary) == [
    (0, :stay(home, :at_home)),
    (evening - 10, :trip(home, inn)),
    (evening, :stay(inn, :outing(0))),
    (evening + 120, :trip(inn, home)),
    (evening + 130, :stay(home, :at_home)),
  ]
}

test "lunch is taken only if the break is long enough to get back" {
  (back_at, lunches) = each((at(12, 50), 1), (at(12, 49), 0))
  shifts = [shift(Hours.daily(at(9), at(12))), shift(Hours.daily(back_at, at(17)))]
  diary = diary_of(with_inn([Hours.daily(at(11), at(14))]), ada(shifts, [food(60)]))
  expect outings(diary).size == lunches
}

test "a need is met about as often as it falls due" {
  diary = diary_of(with_inn([Hours.daily(0, 0)]), ada(needs: [food(400)]), 30)
  meals = outings(diary)
  expect meals.size >= 80
  for i in 1..meals.size { expect 310 <= meals[i].start - meals[i - 1].end <= 510 }
}

test "the most pressing need comes first" {
  needs = [Need { purpose: "company", interval: 600, duration: 30 }, food(100)]
  diary = diary_of(with_inn([Hours.daily(at(20), at(21))]), ada(needs: needs))
  expect outings(diary).map(entry => entry.kind) == [:stay(inn, :outing(1)), :stay(inn, :outing(0))]
}

test "the most pressing need comes first, however long both have been overdue" {
  needs = [Need { purpose: "company", interval: 200, duration: 30 }, food(100)]
  diary = diary_of(with_inn([Hours.once(300, at(20), at(21))]), ada(needs: needs), 301)
  expect outings(diary).map(entry => entry.kind) == [:stay(inn, :outing(1)), :stay(inn, :outing(0))]
}

test "a need that can't be met doesn't hold up one that can" {
  needs = [food(10, duration: 61), Need { purpose: "company", interval: 600, duration: 30 }]
  diary = diary_of(with_inn([Hours.daily(at(20), at(21))]), ada(needs: needs))
  expect outings(diary).map(entry => entry.kind) == [:stay(inn, :outing(1))]
}

test "a commitment can meet a need" {
  (meets, meals) = each(("food", 0), ("company", 1))
  dinner = Commitment { place: "Home", hours: Hours.daily(at(18), at(19)), meets: [meets] }
  diary = diary_of(with_inn([Hours.daily(at(19), at(21))]), ada([dinner], [food(300)]))
  expect outings(diary).size == meals
}

fn refusal(person: Character) -> Text {
  _ = diary_of(village(), person) catch e { return "{e}" }
  "none"
}

test "a refusal says whose plans are impossible, and why" {
  expect refusal(Character { name: "Bo", home: "Barge" })
    == "Bo needs a place named Barge, and the town has none"

  expect refusal(ada(needs: [food(300)])) == "Ada needs food, and no place has that purpose"

  nap = Commitment { place: "Home", hours: Hours.once(1, at(8), at(8, 55)) }
  expect refusal(ada([shift(Hours.daily(at(9), at(17))), nap]))
    == "Ada can't get from commitment 1 to commitment 0 by day 1 (tuesday) 09:00"
}

test "a need that no place serves is refused, even if a commitment meets it" {
  dinner = Commitment { place: "Home", hours: Hours.daily(at(19), at(20)), meets: ["food"] }
  di = Character { name: "Di", home: "Home", needs: [food(400)], commitments: [dinner] }
  expect refusal(di) == "Di needs food, and no place has that purpose"
}

test "a refusal names the first character who is at fault, whichever of its needs is" {
  needs = [food(300), Need { purpose: "music", interval: 300, duration: 30 }]
  people = [
    ada(),
    Character { ..ada(needs: needs), name: "Bo" },
    Character { name: "Cy", home: "Barge" },
  ]
  var rng = random.new(1)
  expect grow(with_inn([]), people, 1, edit rng) fails CharacterError {
    character: "Bo",
    problem: :unserved_need("music"),
  }
}

test "a refused start has taken a number for each character up to the one at fault" {
  people = [ada(), Character { name: "Bo", home: "Barge" }, ada()]
  var rng = random.new(1), fresh = random.new(1)
  if each(true, false) {
    expect grow(village(), people, 1, edit rng) fails CharacterError { character: "Bo", .. }
  } else {
    expect Run.start(village(), people, 1, edit rng) fails CharacterError { character: "Bo", .. }
  }

  for _ in 0..2 { _ = fresh.next() }
  expect rng.next() == fresh.next()
}

expect ada().curiosity == 2 and ada().patience == 30 and ada().pace == 100
expect [-1, 0, 1440, 1441].filter(minutes => Patience.of(minutes) is not none) == [0, 1440]
expect [0, 9, 10, 1000, 1001].filter(percent => Pace.of(percent) is not none) == [10, 1000]

// A regular's meals over a year, in a town with 100 places to eat.
fn meals_of_a_year(seed: Int) -> List<PlaceId> {
  town = village(List.filled_by(100, i => Place { name: "Inn {i}", purposes: ["food"] }))
  places_visited(diary_of(town, ada(needs: [food(700)]), 365, seed))
}

test "exploring dies down, and a few favorites get most of the visits" {
  var found_early = 0, found_late = 0, visits = 0, to_favorites = 0
  for seed in 0..10 {
    meals = meals_of_a_year(seed)
    found_early += Set.of(meals[..60]).size
    found_late += Set.of(meals).size - Set.of(meals[..meals.size - 60]).size

    counts = Set.of(meals).keys().map(place => meals.count(meal => meal == place)).sorted()
    visits += meals.size
    to_favorites += counts.last_items(counts.size / 5).sum()
  }

  expect found_late > 0 and found_early > 4 * found_late
  expect 2 * to_favorites > visits
}

expect meals_of_a_year(1) != meals_of_a_year(2)

const longest: Minutes = (1 << 32) - 1

test "the longest outing and the longest trip run to the diary's end" {
  diary = diary_of(with_inn([Hours.daily(0, 0)]), ada(needs: [food(1, longest)]), 2)
  expect diary.entries.last()?.kind == :stay(inn, :outing(0)) and diary.end() == 2 * 1440

  places = [Place { name: "Home" }, Place { name: "Inn", purposes: ["food"] }]
  far = diary_of(Town.new(places, (_, _) => longest), ada(needs: [food(1)]), 2)
  expect outline(far) == [(0, :stay(home, :at_home)), (1, :trip(home, 1))]
}

test "the slowest need and the latest commitment leave a diary alone" {
  person = ada([shift(Hours.once((1 << 32) - 1, at(9), at(17)))], [food(longest)])
  expect outline(diary_of(with_inn([Hours.daily(0, 0)]), person, 30))
    == [(0, :stay(home, :at_home))]
}

test "an empty town and an empty cast are allowed" {
  var rng = random.new(1)
  expect grow(Town.with_roads([], []), [], 1, edit rng) == Routines { diaries: [], occupancy: [] }
  expect grow(village(), [], 1, edit rng).occupancy == [Occupancy {}, Occupancy {}]
}

test "an outing has to leave time for a commitment that's long after the diary's end" {
  (day, count) = each((9, 0), (11, 1))
  person = ada([shift(Hours.once(day, at(9), at(17)))], [food(60, duration: 10 * 1440)])
  expect outings(diary_of(with_inn([Hours.daily(0, 0)]), person)).size == count
}

test "a character sets out in time for a commitment that's over a week's travel away" {
  town = village(minutes: 20 * 1440)
  expect outline(diary_of(town, ada([shift(Hours.once(20, at(9), at(17)))])))
    == [(0, :stay(home, :at_home)), (at(9), :trip(home, mill))]
}
