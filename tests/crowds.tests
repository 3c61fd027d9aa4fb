// Grows crowds of people who have the same plans, and looks at how their choices are spread.

import random
import routines { Character, Commitment, Diary, Entry, Hours, Need, Place, PlaceId, Town, at, grow }
import ./helpers { crowd, home, mill, places_visited, shift }

const inn = 2

// There's a home, a mill and these inns. A trip to or from an inn takes that many minutes, and one
// between the home and the mill takes `commute`.
fn town_with_inns(minutes_away: [Int], commute: Int = 10, open: Hours = Hours.daily(0, 0)) -> Town {
  inns =
    List.filled_by(minutes_away.size, i => Place { name: "{i}", purposes: ["food"], open: [open] })
  Town.new([Place { name: "Home" }, Place { name: "Mill" }] + inns, (from, to) => {
    i = to.name.to_int() else from.name.to_int() else return commute
    minutes_away[i]
  })
}

const diner = Character {
  name: "Ada",
  home: "Home",
  needs: [Need { purpose: "food", interval: 600, duration: 30 }],
}

// In 2,000 tries or more, 0.045 is at least four standard deviations.
fn is_about(hits: Int, tries: Int, chance: F64) -> Bool {
  tries >= 2000 and (F64(hits) / F64(tries) - chance).abs() <= 0.045
}

test "people with the same plans live different days" {
  diaries = crowd(town_with_inns([10, 10, 10]), diner, 50, days: 7)
  for i, diary in diaries { expect not diaries[..i].has(diary) }
}

test "each character takes one of the caller's numbers, and its diary depends on no other" {
  town = town_with_inns([10, 10, 10])
  var rng = random.new(1)
  together = grow(town, [diner, diner, diner], 7, edit rng).diaries

  var skipping = random.new(1)
  for _ in 0..2 { _ = skipping.next() }
  expect grow(town, [diner], 7, edit skipping).diaries == [together[2]]
  expect skipping.next() == rng.next()
}

test "the chance of exploring is curiosity / (curiosity + places known)" {
  set_time_limit(120s)
  curiosity = each(1, 2, 6)
  town = town_with_inns(List.filled(12, 10))
  var tries = List.filled(13, 0), explored = List.filled(13, 0)
  for diary in crowd(town, Character { ..diner, curiosity }, 2000, days: 4) {
    var known = Set<PlaceId>()
    for place in places_visited(diary) {
      tries[known.size] += 1
      if not known.has(place) { explored[known.size] += 1 }
      known.add(place)
    }
  }

  for known in 1..=3 {
    expect is_about(explored[known], tries[known], F64(curiosity) / F64(curiosity + known))
  }
}

test "someone with no curiosity keeps to the first place that it tries" {
  for diary in crowd(town_with_inns([10, 10, 10]), Character { ..diner, curiosity: 0 }, 50, 7) {
    expect Set.of(places_visited(diary)).size == 1
  }
}

test "a new place that's 5 minutes away draws four times as many as one that's 15" {
  diaries = crowd(town_with_inns([5, 15]), diner, 2000)
  expect is_about(diaries.count(diary => places_visited(diary)[0] == inn), diaries.size, 0.8)
}

test "the nearer inn draws as many when the need falls due before the inns open" {
  diaries = crowd(town_with_inns([5, 15], open: Hours.daily(at(19), at(23))), diner, 2000)
  near = diaries.count(diary => places_visited(diary)[0] == inn)
  expect is_about(near, diaries.size, 0.8)
}

type TripLength = Int where 1 <= it <= 120
type OpeningTime = Int where 12 * 60 <= it <= 20 * 60
type SpareMinutes = Int where 0 <= it <= 120
type StartingPoint = home | next_shift | last_shift

// The need is due every day before the inns open, and they close before it's due again.
test "the most curious try all of the inns that open together, and are there as they open" (
  minutes_away: [TripLength; 4],
  opens: OpeningTime,
  spare: SpareMinutes,
  from: StartingPoint,
) {
  open = Hours.daily(opens, opens + 30 + spare)
  trips = minutes_away.map(minutes => Int(minutes))
  town =
    town_with_inns(trips, commute: if from is :next_shift { 30 * 1440 } else { 10 }, open: open)
  commitments: List<Commitment> = match from {
    :home => []
    :next_shift => [Commitment { place: "Mill", hours: Hours.once(9, at(9), at(17)) }]
    // The shift ends just in time for the longest trip.
    :last_shift => [
      shift(Hours.daily(at(4), opens - (trips.max() else panic("there are four inns")))),
      Commitment { place: "Home", hours: Hours.daily(at(1), at(3)) },
    ]
  }

  person = Character {
    ..diner,
    needs: [Need { purpose: "food", interval: 480, duration: 30 }],
    commitments,
    curiosity: (1 << 32) - 1,
  }

  diary = crowd(town, person, 1, days: 4)[0]
  expect places_visited(diary).sorted() == [inn, inn + 1, inn + 2, inn + 3]
  for day in 0..4 {
    expect diary.at(day * 1440 + opens)?.kind is some(:stay(_, :outing(_)))
  }
}

test "a diary can end while its character is waiting to leave for the nearer inn" {
  town = town_with_inns([5, 60], open: Hours.once(1, at(0, 30), at(3)))
  last_entries = crowd(town, diner, 200).map(diary => diary.entries.last())
  at_home = Entry { start: 0, end: 1440, kind: :stay(home, :at_home) }
  on_the_way = Entry { start: at(23, 30), end: 1440, kind: :trip(home, inn + 1) }
  expect last_entries.all(last => last == at_home or last == on_the_way)
  expect last_entries.count(last => last == at_home) > 190
}

// Everyone is fed until 01:00. The need then falls due 450 to 750 minutes later, and two thirds of
// that is 300 to 500.
fn mill_worker(later_shift: Commitment) -> Character {
  Character {
    ..diner,
    commitments: [Commitment { ..shift(Hours.daily(at(0), at(1))), meets: ["food"] }, later_shift],
  }
}

fn first_trip(diary: Diary) -> Entry {
  diary.entries.first_where(entry => entry.kind is :trip(_, _)) else panic("nobody stays all day")
}

test "someone whose need is two thirds of the way there meets it on the way home" {
  (minutes_since_fed, destination) = each((299, home), (500, inn))
  worker = mill_worker(shift(Hours.daily(at(1), at(1) + minutes_since_fed)))
  for diary in crowd(town_with_inns([10]), worker, 200) {
    expect first_trip(diary).kind == :trip(mill, destination)
  }
}

test "someone who is waiting leaves when a need is two thirds of the way there" {
  // Home is too far for the break between the shifts.
  diaries =
    crowd(town_with_inns([10], commute: 600), mill_worker(shift(Hours.daily(at(20), at(23)))), 2000)
  expect diaries.all(diary => first_trip(diary).kind == :trip(mill, inn))

  waits = diaries.map(diary => first_trip(diary).start - at(1))
  expect waits.min() == 300 and waits.max() == 500
}
