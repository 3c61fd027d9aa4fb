// Small towns in which a few minutes decide whether a place is worth waiting for.

import random
import routines { Character, Commitment, Diary, Hours, Kind, Need, Place, PlaceId, Town, at, grow }
import ./helpers {
  crowd, diary_of, food, home, mill, outline, places_visited, shift, venue, village,
}

const near = 2
const far = 3

// The start, end and kind of each entry that begins between these times of a day.
fn entries_between(diary: Diary, day: Int, from: Int, until: Int) -> List<(Int, Int, Kind)> {
  diary.day(day)
    .map(entry => (entry.start - day * 1440, entry.end - day * 1440, entry.kind))
    .filter(((start, _, _)) => from <= start < until)
}

// Expects everyone in a crowd to spend these hours of every day like this.
fn expect_daily(town: Town, person: Character, expected: [(Int, Int, Kind)]) {
  for diary in crowd(town, person, 100, days: 28) {
    for day in 0..28 {
      expect entries_between(diary, day, expected[0].0, expected[expected.size - 1].1) == expected
    }
  }
}

fn has_a_quarter_of_the_visits(diaries: [Diary], place: PlaceId) -> Bool {
  visited = diaries.flat_map(diary => places_visited(diary))
  visited.size >= 2700 and 4 * visited.count(there => there == place) >= visited.size
}

fn pubs(names: [Str]) -> Town {
  village(
    names.map(name => venue(name, "company", Hours.daily(at(17), at(19)))),
    [("Mill", "Near", 5), ("Mill", "Far", 45), ("Mill", "Home", 20), ("Home", "Near", 25)],
    minutes: 50,
  )
}

const drinker = Character {
  name: "Ada",
  home: "Home",
  needs: [Need { purpose: "company", interval: 720, duration: 60 }],
  commitments: [
    shift(Hours.daily(at(9), at(16, 30))),
    Commitment { place: "Home", hours: Hours.daily(at(23), at(7)) },
  ],
}

const straight_to_near: List<(Int, Int, Kind)> = [
  (at(16, 30), at(16, 55), :stay(mill, :staying_on)),
  (at(16, 55), at(17), :trip(mill, near)),
  (at(17), at(18), :stay(near, :outing(0))),
]

test "after work, the near pub and the far one both get visits" {
  diaries =
    crowd(pubs(["Near", "Far"]), Character { ..drinker, patience: each(0, 30) }, 100, days: 28)
  expect has_a_quarter_of_the_visits(diaries, near)
  expect has_a_quarter_of_the_visits(diaries, far)
  for diary in diaries {
    for day in 0..28 {
      evening = entries_between(diary, day, at(16, 30), at(18))
      expect evening == straight_to_near or evening[0] == (at(16, 30), at(17, 15), :trip(mill, far))
    }
  }
}

test "someone stays on for the only pub if it has the patience, and otherwise goes home first" {
  expect_daily(pubs(["Near"]), Character { ..drinker, patience: 25 }, straight_to_near)
  expect_daily(pubs(["Near"]), Character { ..drinker, patience: 24 }, [
    (at(16, 30), at(16, 50), :trip(mill, home)),
    (at(16, 50), at(17, 10), :stay(home, :at_home)),
    (at(17, 10), at(17, 35), :trip(home, near)),
    (at(17, 35), at(18, 35), :stay(near, :outing(0))),
  ])
}

fn cafes() -> Town {
  village(
    [
      venue("Near", "food", Hours.daily(at(7, 5), at(10))),
      venue("Far", "food", Hours.daily(at(7), at(10))),
    ],
    [("Home", "Near", 5), ("Home", "Far", 45)],
    minutes: 50,
  )
}

const breakfaster = Character {
  name: "Ada",
  home: "Home",
  needs: [Need { purpose: "food", interval: 720, duration: 30 }],
}

test "a cafe that opens five minutes later competes for the breakfasts" {
  diaries = crowd(cafes(), Character { ..breakfaster, patience: each(5, 30) }, 100, days: 28)
  expect has_a_quarter_of_the_visits(diaries, near)
  expect has_a_quarter_of_the_visits(diaries, far)
}

test "someone who is hungry by 06:15 waits for the later cafe only if it has the patience" {
  (patience, waits) = each((5, true), (4, false))

  // From day 1 on, everyone is hungry by then.
  var mornings = List<List<(Int, Int, Kind)>>()
  for diary in crowd(cafes(), Character { ..breakfaster, patience }, 100, days: 28) {
    for day in 1..28 { mornings.push(entries_between(diary, day, 0, at(7, 6))) }
  }

  to_far: List<(Int, Int, Kind)> = [
    (0, at(6, 15), :stay(home, :at_home)),
    (at(6, 15), at(7), :trip(home, far)),
    (at(7), at(7, 30), :stay(far, :outing(0))),
  ]

  to_near: List<(Int, Int, Kind)> = [
    (0, at(7), :stay(home, :at_home)),
    (at(7), at(7, 5), :trip(home, near)),
    (at(7, 5), at(7, 35), :stay(near, :outing(0))),
  ]

  expect mornings.all(morning => morning == to_far or morning == to_near)
  expect mornings.has(to_far) and mornings.has(to_near) == waits
}

test "nobody waits over 24 hours for the place that it has chosen" {
  // The far inn is 100 minutes away, so at minute 1 the limit of its patience is minute 1,541.
  (opens, will_do) = each((6, true), (7, false))
  town = village(
    [
      Place { name: "Near", purposes: ["food"], open: [Hours.once(1, opens, at(12))] },
      Place { name: "Far", purposes: ["food"] },
    ],
    [("Home", "Near", 5), ("Home", "Far", 100)],
    minutes: 50,
  )
  needs = [Need { purpose: "food", interval: 1, duration: 600 }]
  diaries = crowd(town, Character { ..breakfaster, needs, patience: 1440 }, 100, days: 28)
  expect diaries.any(diary => diary.entries[1].kind == :trip(home, near)) == will_do
}

fn canteen() -> Town {
  village(
    [venue("Canteen", "food", Hours.daily(at(12, 10), at(13)))],
    [("Mill", "Canteen", 5), ("Mill", "Home", 10), ("Home", "Canteen", 15)],
    minutes: 50,
  )
}

const worker = Character {
  name: "Ada",
  home: "Home",
  needs: [Need { purpose: "food", interval: 300, duration: 30 }],
  commitments: [shift(Hours.daily(at(9), at(12))), shift(Hours.daily(at(13), at(17)))],
}

test "a hungry worker waits for the canteen to open" {
  expect_daily(canteen(), worker, [
    (at(12), at(12, 5), :stay(mill, :waiting)),
    (at(12, 5), at(12, 10), :trip(mill, near)),
    (at(12, 10), at(12, 40), :stay(near, :outing(0))),
    (at(12, 40), at(12, 45), :trip(near, mill)),
    (at(12, 45), at(13), :stay(mill, :waiting)),
  ])
}

test "a worker with too little patience goes home for its break, and never eats" {
  person = Character { ..worker, patience: 4 }
  expect_daily(canteen(), person, [(at(12, 10), at(12, 50), :stay(home, :at_home))])
  for diary in crowd(canteen(), person, 100, days: 28) {
    expect not diary.entries.any(entry => entry.kind is :stay(_, :outing(_)))
  }
}

// One day of someone who is free from 15:55, and wants food and company.
fn bakery_then_pub(bakery_closes: Int) -> routines.Routines {
  places = [
    venue("Bakery", "food", Hours.daily(at(16), bakery_closes)),
    venue("Pub", "company", Hours.daily(at(17), at(19))),
  ]
  town =
    village(places, [("Bakery", "Home", 5), ("Bakery", "Pub", 5), ("Home", "Pub", 10)], minutes: 50)

  person = Character {
    name: "Ada",
    home: "Home",
    needs: [
      Need { purpose: "food", interval: 600, duration: 30 },
      Need { purpose: "company", interval: 600, duration: 60 },
    ],
    commitments: [Commitment { place: "Home", hours: Hours.once(0, 0, at(15, 55)) }],
  }

  var rng = random.new(each(0..20))
  grow(town, [person], 1, edit rng)
}

const bakery = 2
const tavern = 3

test "someone stays on after an outing until the place closes, as part of the same visit" {
  grown = bakery_then_pub(at(16, 55))
  expect entries_between(grown.diaries[0], 0, at(16), at(18)) == [
    (at(16), at(16, 30), :stay(bakery, :outing(0))),
    (at(16, 30), at(16, 55), :stay(bakery, :staying_on)),
    (at(16, 55), at(17), :trip(bakery, tavern)),
    (at(17), at(18), :stay(tavern, :outing(1))),
  ]

  expect grown.occupancy[bakery].minutes == 55 and grown.occupancy[bakery].visits == 1
}

test "nobody stays on after an outing if the place would close first" {
  grown = bakery_then_pub(at(16, 54))
  expect entries_between(grown.diaries[0], 0, at(16), at(18)) == [
    (at(16), at(16, 30), :stay(bakery, :outing(0))),
    (at(16, 30), at(16, 35), :trip(bakery, home)),
    (at(16, 35), at(16, 55), :stay(home, :at_home)),
    (at(16, 55), at(17, 5), :trip(home, tavern)),
    (at(17, 5), at(18, 5), :stay(tavern, :outing(1))),
  ]

  expect grown.occupancy[bakery].minutes == 30 and grown.occupancy[bakery].visits == 1
}

const inn = 3

// The evening of someone who has company at an inn until it closes at 19:00, and wants food from a
// bakery that opens at 19:45. His next commitment is five days off, at this place.
fn inn_then_bakery(next_place: Str, seed: Int) -> List<(Int, Kind)> {
  places = [
    venue("Bakery", "food", Hours.daily(at(19, 45), at(21))),
    venue("Inn", "company", Hours.daily(at(17), at(19))),
  ]

  ed = Character {
    name: "Ed",
    home: "Home",
    needs: [Need { purpose: "company", interval: 600, duration: 120 }, food(600)],
    commitments: [
      Commitment { place: "Home", hours: Hours.once(0, at(0), at(16, 45)) },
      Commitment { place: next_place, hours: Hours.once(5, at(18), at(19)) },
    ],
    patience: 30,
  }

  outline(diary_of(village(places, minutes: 15), ed, seed: seed))[2..]
}

test "someone may wait at a place that has closed, but only if its next commitment is there" {
  seed = each(0..20)
  expect inn_then_bakery("Inn", seed)[..4] == [
    (at(17), :stay(inn, :outing(0))),
    (at(19), :stay(inn, :waiting)),
    (at(19, 30), :trip(inn, bakery)),
    (at(19, 45), :stay(bakery, :outing(1))),
  ]

  expect inn_then_bakery("Home", seed)[..5] == [
    (at(17), :stay(inn, :outing(0))),
    (at(19), :trip(inn, home)),
    (at(19, 15), :stay(home, :at_home)),
    (at(19, 35), :trip(home, bakery)),
    (at(19, 50), :stay(bakery, :outing(1))),
  ]
}

test "someone stays on past the last minute for the direct trip, if the outing is on a quicker way" {
  town = village(
    [venue("Near", "company", Hours.daily(at(17), at(19)))],
    [("Mill", "Near", 5), ("Near", "Home", 5)],
    minutes: 50,
  )

  // The trip straight home would have to begin at 16:45.
  dinner = Commitment { place: "Home", hours: Hours.daily(at(17, 35), at(19)) }
  needs = [Need { purpose: "company", interval: 720, duration: 30 }]
  expect_daily(town, Character { ..drinker, needs, commitments: drinker.commitments + [dinner] }, [
    (at(16, 30), at(16, 55), :stay(mill, :staying_on)),
    (at(16, 55), at(17), :trip(mill, near)),
    (at(17), at(17, 30), :stay(near, :outing(0))),
    (at(17, 30), at(17, 35), :trip(near, home)),
    (at(17, 35), at(19), :stay(home, :commitment(2))),
  ])
}

test "someone who is staying on chooses when an outing first fits, even for another need" {
  // Company is more pressing, and is worth waiting for if 17:00 is within its patience of the air.
  (minutes, patience, waits) = each((2, 25, false), (3, 25, true), (50, 30, true))
  town = village(
    [
      venue("Near", "company", Hours.daily(at(17), at(19))),
      venue("Far", "air", Hours.daily(at(16), at(20))),
    ],
    [("Mill", "Near", 5), ("Mill", "Far", minutes)],
    minutes: 50,
  )

  // The shift meets the need for air, which the character is ready to act on 2 minutes later.
  person = Character {
    ..drinker,
    needs: drinker.needs + [Need { purpose: "air", interval: 3, duration: 100 }],
    commitments: [
      Commitment { ..shift(Hours.daily(at(9), at(16, 30))), meets: ["air"] },
      drinker.commitments[1],
    ],
    patience,
  }

  to_far: List<(Int, Int, Kind)> = [
    (at(16, 30), at(16, 32), :stay(mill, :staying_on)),
    (at(16, 32), at(16, 34), :trip(mill, far)),
  ]

  expect_daily(town, person, if waits { straight_to_near } else { to_far })
}

test "a diary can end while its character is staying on" {
  town = village(
    [venue("Near", "company", Hours.daily(at(0, 15), at(2)))],
    [("Mill", "Near", 5)],
    minutes: 50,
  )
  var rng = random.new(1)
  person = Character {
    ..drinker,
    commitments: [Commitment { place: "Mill", hours: Hours.once(0, 0, at(23, 50)) }],
  }

  expect grow(town, [person], 1, edit rng).diaries[0].entries.last()
    == routines.Entry { start: at(23, 50), end: 1440, kind: :stay(mill, :staying_on) }
}
