// Characters who travel at paces of their own.

import random
import routines {
  Character, CharacterError, Commitment, Hours, Kind, Need, Pace, Place, Road, Town, at,
}
import ./helpers { cafe_town, diary_of, home, outline, routines_of, run_of, venue }

const cafe = 1
const lunchtime = Hours.daily(at(12), at(14))

fn lunch_town(minutes: Int = 15, open: Hours = lunchtime) -> Town {
  cafe_town([("Cafe", minutes)], open)
}

const luncher = Character {
  name: "Lu",
  home: "Home",
  needs: [Need { purpose: "food", interval: 400, duration: 30 }],
  commitments: [Commitment { place: "Home", hours: Hours.daily(at(0), at(12)) }],
}

fn luncher_at(pace: Pace) -> Character { Character { ..luncher, pace } }

fn day_of(town: Town, person: Character) -> List<(Int, Kind)> { outline(diary_of(town, person)) }

fn day_with_lunch(from: Int, until: Int, back: Int) -> List<(Int, Kind)> {
  [
    (0, :stay(home, :commitment(0))),
    (at(12), :trip(home, cafe)),
    (from, :stay(cafe, :outing(0))),
    (until, :trip(cafe, home)),
    (back, :stay(home, :at_home)),
  ]
}

test "a pace scales the trips to lunch and back, and not the lunch" {
  town = lunch_town()
  expect day_of(town, luncher_at(200)) == day_with_lunch(at(12, 30), at(13), at(13, 30))
  expect day_of(town, luncher_at(50)) == day_with_lunch(at(12, 8), at(12, 38), at(12, 46))
  expect day_of(town, luncher) == day_with_lunch(at(12, 15), at(12, 45), at(13))
}

test "a trip is rounded up to a whole minute" {
  (minutes, pace, taken) = each((15, 101, 16), (15, 10, 2), (15, 1000, 150), (1, 10, 1))
  expect day_of(lunch_town(minutes, Hours.daily(0, 0)), luncher_at(pace))[1..3]
    == [(at(12), :trip(home, cafe)), (at(12) + taken, :stay(cafe, :outing(0)))]
}

test "a route is rounded once, and the town still reports its own time" {
  town = Town.with_roads(
    [Place { name: "Home" }, venue("Cafe", "food", lunchtime), Place { name: "Square" }],
    [
      Road { from: "Home", to: "Square", minutes: 5 },
      Road { from: "Square", to: "Cafe", minutes: 5 },
    ],
  )

  expect day_of(town, luncher_at(150))[2] == (at(12, 15), :stay(cafe, :outing(0)))
  expect town.minutes_between(home, cafe) == 10
}

test "people with different paces share a place's totals, and leave each other's diaries alone" {
  people = [luncher_at(200), luncher_at(50), luncher]
  total = routines_of(lunch_town(), people).occupancy[cafe]
  expect (total.minutes, total.visits, total.peak) == (90, 3, 3)

  // Her random numbers only show if the cafe is open long enough for a second meal.
  town = each(lunch_town(), lunch_town(15, Hours.daily(0, 0)))
  expect routines_of(town, people, 14).diaries[2]
    == routines_of(town, [luncher, luncher, luncher], 14).diaries[2]
}

test "nearness goes by the character's own minutes" {
  (pace, least, most) = each((100, 2, 6), (20, 12, 19))
  town = Town.with_roads(
    [Place { name: "Home" }, venue("Near", "food", lunchtime), venue("Far", "food", lunchtime)],
    [Road { from: "Home", to: "Near", minutes: 5 }, Road { from: "Home", to: "Far", minutes: 45 }],
  )

  totals = routines_of(town, List.filled(2000, luncher_at(pace))).occupancy
  expect totals[1].visits + totals[2].visits == 2000
  expect 20 * least <= totals[2].visits <= 20 * most
}

test "someone who is too slow to finish lunch before closing time stays at home" {
  expect day_of(lunch_town(), luncher_at(600)) == day_with_lunch(at(13, 30), at(14), at(15, 30))
  expect day_of(lunch_town(), luncher_at(601))[1..] == [(at(12), :stay(home, :at_home))]
}

fn waiter(pace: Pace, shift: Hours) -> Character {
  commitments = luncher.commitments + [Commitment { place: "Cafe", hours: shift }]
  Character { name: "Wyn", home: "Home", commitments, pace }
}

test "whether two commitments clash goes by the character's pace" {
  (pace, start) = each((50, at(12, 8)), (200, at(12, 30)))
  shift = Hours.daily(start, at(14))
  expect day_of(lunch_town(), waiter(pace, shift))[1..3]
    == [(at(12), :trip(home, cafe)), (start, :stay(cafe, :commitment(1)))]
  expect day_of(lunch_town(), waiter(pace + 4, shift)) fails CharacterError {
    character: "Wyn",
    problem: :clash(0, 1, _),
  }
}

fn worker(pace: Pace, shift: Hours) -> Character {
  Character {
    name: "Wyn",
    home: "Home",
    commitments: [Commitment { place: "Cafe", hours: shift }],
    pace,
  }
}

test "a diary begins at home only if the first commitment can be reached at that pace" {
  (pace, first) = each((193, Kind.stay(home, :at_home)), (194, Kind.stay(cafe, :waiting)))
  expect day_of(lunch_town(), worker(pace, Hours.once(0, at(0, 30), at(8))))[0] == (0, first)
}

test "the longest trip isn't cut short at the slowest pace" {
  longest = (1 << 32) - 1
  (day, time) = (10 * longest / 1440, 10 * longest % 1440)
  person = worker(1000, Hours.once(day + 1, time, time))
  diary = diary_of(lunch_town(longest), person, 2)
  expect outline(diary) == [(0, :stay(home, :at_home)), (1440, :trip(home, cafe))]

  hungry = Character { ..luncher_at(1000), commitments: [] }
  expect diary_of(lunch_town(longest), hungry, 2).entries.last()?.kind == :trip(home, cafe)
}

// Returns day 1 for someone who is given a new pace after day 0.
fn day_after_change(person: Character, pace: Pace, town: Town = lunch_town()) -> List<(Int, Kind)> {
  var run = run_of(town, [person]), rng = random.new(2)
  outline(run.carry_on(1, edit rng, characters: [Character { ..person, pace }]).diaries[0], 1)
}

test "a new cast may give a character a new pace" {
  expect day_after_change(luncher, 200) == day_with_lunch(at(12, 30), at(13), at(13, 30))
}

test "a trip that's under way keeps its old pace, and the next has the new" {
  expect day_after_change(worker(100, Hours.once(1, at(0, 14), at(8))), 1000) == [
    (0, :trip(home, cafe)),
    (14, :stay(cafe, :commitment(0))),
    (at(8), :trip(cafe, home)),
    (at(10, 30), :stay(home, :at_home)),
  ]
}

test "so does the trip to an outing that someone is staying put for" {
  places = [Place { name: "Home" }, venue("Cafe", "food", Hours.once(1, at(0, 30), at(1)))]
  town = Town.new(places + [Place { name: "Mill" }], (_, _) => 15)
  shift = Commitment { place: "Mill", hours: Hours.once(0, at(0), at(23, 59)) }
  expect day_after_change(Character { ..luncher, commitments: [shift] }, 200, town) == [
    (0, :stay(2, :staying_on)),
    (15, :trip(2, cafe)),
    (30, :stay(cafe, :outing(0))),
    (at(1), :trip(cafe, home)),
    (at(1, 30), :stay(home, :at_home)),
  ]
}

test "a new pace waits for one trip if it would make someone late, and is refused for a clash" {
  early = worker(100, Hours.once(1, at(0, 30), at(8)))
  expect day_after_change(early, 200)[..2]
    == [(0, :trip(home, cafe)), (30, :stay(cafe, :commitment(0)))]
  expect day_after_change(early, 201)[..2] == [(0, :trip(home, cafe)), (15, :stay(cafe, :waiting))]
  expect day_after_change(waiter(100, Hours.daily(at(12, 15), at(14))), 101) fails CharacterError {
    character: "Wyn",
    problem: :clash(0, 1, _),
  }
}
