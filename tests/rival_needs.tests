// Small towns in which a few minutes decide which of two needs is met first.

import random
import routines { Character, Commitment, Diary, Hours, Kind, Need, Place, Town, at }
import ./helpers { diary_of, home, outline, town_of }

const cafe = 1
const pool = 2

// The times are from the home to the cafe, from the home to the pool, and between those two.
fn pool_town(pool_opens: Int, minutes: [Int; 3] = [15, 15, 15]) -> Town {
  places = [
    Place { name: "Home" },
    Place { name: "Cafe", purposes: ["food"], open: [Hours.daily(at(12), at(14))] },
    Place { name: "Pool", purposes: ["swim"], open: [Hours.daily(pool_opens, at(18))] },
  ]

  town_of(places, [("Home", "Cafe", minutes[0]), ("Home", "Pool", minutes[1])], minutes[2])
}

const lu = Character {
  name: "Lu",
  home: "Home",
  needs: [
    Need { purpose: "food", interval: 400, duration: 30 },
    Need { purpose: "swim", interval: 960, duration: 120 },
  ],
  commitments: [Commitment { place: "Home", hours: Hours.daily(at(23), at(7)) }],
}

// The outline of a day, from its first trip until bedtime.
fn waking_hours(diary: Diary, day: Int) -> List<(Int, Kind)> {
  outline(diary, day).filter(((start, _)) => at(7) < start < at(23))
}

test "someone waits five minutes to eat, and doesn't swim through lunch" {
  person = Character { ..lu, patience: each(5, 30, 1440) }
  diary = diary_of(pool_town(at(11, 55)), person, 28, seed: each(0..10))
  for day in 1..28 {
    expect waking_hours(diary, day) == [
      (at(11, 45), :trip(home, cafe)),
      (at(12), :stay(cafe, :outing(0))),
      (at(12, 30), :trip(cafe, pool)),
      (at(12, 45), :stay(pool, :outing(1))),
      (at(14, 45), :trip(pool, home)),
      (at(15), :stay(home, :at_home)),
    ]
  }
}

test "a gap that's longer than its patience still crowds the lunch out" {
  diary = diary_of(pool_town(at(11, 55)), Character { ..lu, patience: 4 }, 28, seed: 1)
  for day in 1..28 {
    expect waking_hours(diary, day) == [
      (at(11, 40), :trip(home, pool)),
      (at(11, 55), :stay(pool, :outing(1))),
      (at(13, 55), :trip(pool, home)),
      (at(14, 10), :stay(home, :at_home)),
    ]
  }
}

test "a lesser need doesn't come first just because its place is farther" {
  diary =
    diary_of(pool_town(at(12), [5, 45, 40]), Character { ..lu, patience: 0 }, 28, seed: each(0..10))
  for day in 1..28 {
    expect waking_hours(diary, day) == [
      (at(11, 55), :trip(home, cafe)),
      (at(12), :stay(cafe, :outing(0))),
      (at(12, 30), :trip(cafe, pool)),
      (at(13, 10), :stay(pool, :outing(1))),
      (at(15, 10), :trip(pool, home)),
      (at(15, 55), :stay(home, :at_home)),
    ]
  }
}

test "wherever a pool is, nobody goes hungry if lunch is within its patience of the first swim" {
  var rng = random.new(each(0..300))
  patience = rng.below(120)
  pool_opens = at(12) + rng.between(-patience, 30)
  town = pool_town(pool_opens, [rng.between(1, 90), rng.between(1, 90), rng.between(1, 90)])
  person = Character { ..lu, needs: rng.sample(lu.needs, 2), patience, pace: rng.between(50, 150) }
  diary = diary_of(town, person, 28, seed: rng.below(1000))
  for day in 1..28 {
    expect diary.day(day).any(entry => entry.kind is :stay(place, :outing(_)) and place == cafe)
  }
}
