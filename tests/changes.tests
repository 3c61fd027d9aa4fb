// Runs whose town or cast changes.

import random
import routines { ChangeError, Character, CharacterError, Commitment, Diary, Hours, Kind, Need }
import routines { Occupancy, Place, Run, Town, at }

const home = 0
const day_1 = 1440

// Trips take the same time both ways, and any that isn't given takes 50 minutes.
fn town_of(places: [Place], trips: [(Str, Str, Int)]) -> Town {
  Town.new(copy places, (from, to) => {
    ends = [from.name[..], to.name[..]]
    trips.first_where(trip => ends.has(trip.0) and ends.has(trip.1))?.2 else 50
  })
}

fn named(names: [Str]) -> List<Place> { names.map(name => Place { name }) }

fn run_of(town: Town, people: [Character], days: Int = 1) -> Run {
  var rng = random.new(1)
  Run.start(town, copy people, days, edit rng).0
}

// Each entry's start, in minutes since day 1 began, and its kind.
fn outline(diary: Diary) -> List<(Int, Kind)> {
  diary.entries.map(entry => (entry.start - day_1, entry.kind))
}

fn minutes_and_visits(total: Occupancy) -> (Int, Int) { (total.minutes, total.visits) }

const mill = 1

fn mill_town(minutes: Int) -> Town {
  town_of(named(["Home", "Mill"]), [("Home", "Mill", minutes)])
}

fn bo(hours: Hours) -> Character {
  Character { name: "Bo", home: "Home", commitments: [Commitment { place: "Mill", hours }] }
}

test "a trip that's under way takes its old time, and later ones take the new" {
  var run = run_of(mill_town(20), [bo(Hours.daily(at(16), at(23, 50)))])
  grown = run.carry_on(1, town: mill_town(40))
  expect outline(grown.diaries[0]) == [
    (0, :trip(mill, home)),
    (10, :stay(home, :at_home)),
    (at(15, 20), :trip(home, mill)),
    (at(16), :stay(mill, :commitment(0))),
    (at(23, 50), :trip(mill, home)),
  ]

  expect minutes_and_visits(grown.occupancy[mill]) == (470, 1)
  expect run.carry_on(1).diaries[0].entries[0].end == 2 * 1440 + 30
}

test "a new town is refused if a longer trip would make someone late" {
  var run = run_of(mill_town(20), [bo(Hours.daily(at(0, 30), at(8)))])
  expect run.carry_on(1, town: mill_town(31)) fails ChangeError.too_late("Bo", 0, 1470)
  expect outline(run.carry_on(1, town: mill_town(30)).diaries[0])[0] == (0, :trip(home, mill))
}

test "someone who is on the way to a commitment is on time, however long that trip now takes" {
  var run = run_of(mill_town(20), [bo(Hours.daily(at(0, 19), at(8)))])
  expect outline(run.carry_on(1, town: mill_town(300)).diaries[0])[..2]
    == [(0, :trip(home, mill)), (19, :stay(mill, :commitment(0)))]
}

const pub_id = 1
const inn = 2

fn the_pub(open: [Hours] = [Hours.daily(at(23, 30), at(1))]) -> Place {
  Place { name: "Pub", purposes: ["company"], open: copy open }
}

fn pub_town(others: [Place] = [the_pub()]) -> Town {
  town_of(named(["Home"]) + others, [("Home", "Pub", 10), ("Home", "Inn", 15)])
}

const cy = Character {
  name: "Cy",
  home: "Home",
  needs: [Need { purpose: "company", interval: 600, duration: 60 }],
  commitments: [Commitment { place: "Home", hours: Hours.once(0, at(0), at(23, 20)) }],
}

test "someone finishes an outing at a place that has closed, and then goes to a new one" {
  var run = run_of(pub_town(), [cy])
  the_inn = Place { name: "Inn", purposes: ["company"], open: [Hours.daily(at(18), at(22))] }
  grown = run.carry_on(7, town: pub_town([the_pub([]), the_inn]))
  diary = grown.diaries[0]
  expect outline(diary)[..3]
    == [(0, :stay(pub_id, :outing(0))), (30, :trip(pub_id, home)), (40, :stay(home, :at_home))]

  expect diary.entries
      .filter(entry => entry.kind == :stay(inn, :outing(0)))
      .map(entry => (entry.start, entry.end))
    == List.filled_by(7, i => (day_1 + i * 1440 + at(18), day_1 + i * 1440 + at(19)))

  expect minutes_and_visits(grown.occupancy[pub_id]) == (30, 1)
  expect minutes_and_visits(grown.occupancy[inn]) == (420, 7)
}

test "a new town has to keep the old places in order, and serve every need" {
  var run = run_of(pub_town(), [cy])
  expect run.carry_on(
    1,
    town: town_of([the_pub()] + named(["Home"]), []),
  ) fails ChangeError.moved_place("Home", 0)
  expect run.carry_on(1, town: pub_town([])) fails ChangeError.moved_place("Pub", 1)
  expect run.carry_on(
    1,
    town: pub_town(named(["Inn"]) + [the_pub()]),
  ) fails ChangeError.moved_place("Pub", 1)
  expect run.carry_on(1, town: pub_town(named(["Pub"]))) fails CharacterError {
    character: "Cy",
    problem: :unserved_need("company"),
  }

  expect run.town == pub_town() and run.days == 1
}

expect "{ChangeError.moved_place("Pub", 1)}" == "the new town has to keep Pub as place 1"

expect "{ChangeError.too_late("Cy", 1, 1479)}"
  == "Cy can't finish what it has set about, and get to commitment 1 by day 1 (tuesday) 00:39"
