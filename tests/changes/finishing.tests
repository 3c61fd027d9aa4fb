// What a character finishes after a change, and what it reconsiders.

import random
import routines { Character, Commitment, Hours, Kind, Need, Place, at }
import ../helpers { food, home, mill, named, outline, run_of, town_of, village }
import ./scenes {
  bo, cy, day_1, inn, minutes_and_visits, pub_id, pub_town, recommitted, the_pub, with_commitments,
}

test "a trip that's under way takes its old time, and later ones take the new" {
  var run = run_of(village(minutes: 20), [bo(Hours.daily(at(16), at(23, 50)))]), rng = random.new(2)
  grown = run.carry_on(1, edit rng, town: village(minutes: 40))
  expect outline(grown.diaries[0], day: 1) == [
    (0, :trip(mill, home)),
    (10, :stay(home, :at_home)),
    (at(15, 20), :trip(home, mill)),
    (at(16), :stay(mill, :commitment(0))),
    (at(23, 50), :trip(mill, home)),
  ]

  expect minutes_and_visits(grown.occupancy[mill]) == (470, 1)
  expect run.carry_on(1, edit rng).diaries[0].entries[0].end == 2 * 1440 + 30
}

test "someone finishes an outing at a place that has closed, and then goes to a new one" {
  var run = run_of(pub_town(), [cy]), rng = random.new(2)
  the_inn = Place { name: "Inn", purposes: ["company"], open: [Hours.daily(at(18), at(22))] }
  grown = run.carry_on(7, edit rng, town: pub_town([the_pub([]), the_inn]))
  diary = grown.diaries[0]
  expect outline(diary, day: 1)[..3]
    == [(0, :stay(pub_id, :outing(0))), (30, :trip(pub_id, home)), (40, :stay(home, :at_home))]

  expect diary.entries
      .filter(entry => entry.kind == :stay(inn, :outing(0)))
      .map(entry => (entry.start, entry.end))
    == List.filled_by(7, i => (day_1 + i * 1440 + at(18), day_1 + i * 1440 + at(19)))

  expect minutes_and_visits(grown.occupancy[pub_id]) == (30, 1)
  expect minutes_and_visits(grown.occupancy[inn]) == (420, 7)
}

test "after finishing an outing, someone stays on only while the place is open" {
  (closes, next) =
    each((at(0, 50), Kind.stay(pub_id, :staying_on)), (at(0, 49), Kind.trip(pub_id, home)))
  var run = run_of(pub_town(), [cy]), rng = random.new(2)
  the_inn = Place { name: "Inn", purposes: ["food"], open: [Hours.once(1, at(1, 40), at(3))] }
  town = pub_town([the_pub([Hours.daily(at(23, 30), closes)]), the_inn])
  diary = run.carry_on(1, edit rng, town, [Character { ..cy, needs: [food(1)] }]).diaries[0]
  expect outline(diary, day: 1)[..2] == [(0, :stay(pub_id, :finishing)), (30, next)]
}

test "an outing that's being finished doesn't meet an altered need, so another may follow" {
  var run = run_of(pub_town(), [cy]), rng = random.new(2)
  needs = [Need { purpose: "company", interval: 1, duration: 30 }]
  diary = run.carry_on(1, edit rng, characters: [Character { ..cy, needs }]).diaries[0]
  expect outline(diary, day: 1)[..4] == [
    (0, :stay(pub_id, :finishing)),
    (30, :stay(pub_id, :outing(0))),
    (at(1), :trip(pub_id, home)),
    (at(1, 10), :stay(home, :at_home)),
  ]
}

fn di(house: Str) -> Character {
  commitments = [
    Commitment { place: house, hours: Hours.daily(at(23), at(7)) },
    Commitment { place: "Mill", hours: Hours.daily(at(9), at(17)) },
  ]

  Character { name: "Di", home: house, commitments }
}

test "someone who moves house finishes the night at the old one" {
  (cottage, flat) = (0, 2)
  town =
    town_of(named(["Cottage", "Mill", "Flat"]), [("Flat", "Cottage", 10), ("Flat", "Mill", 30)])
  var run = run_of(town, [di("Cottage")]), rng = random.new(2)
  expect outline(run.carry_on(1, edit rng, characters: [di("Flat")]).diaries[0], day: 1) == [
    (0, :stay(cottage, :finishing)),
    (at(7), :trip(cottage, flat)),
    (at(7, 10), :stay(flat, :at_home)),
    (at(8, 30), :trip(flat, mill)),
    (at(9), :stay(mill, :commitment(1))),
    (at(17), :trip(mill, flat)),
    (at(17, 30), :stay(flat, :at_home)),
    (at(23), :stay(flat, :commitment(0))),
  ]
}

test "a commitment that's dropped is kept only by someone who has left for it" {
  expect recommitted([("Mill", Hours.once(1, at(0, 20), at(8)))], [])
    == [(0, :stay(home, :at_home))]
  expect recommitted([("Mill", Hours.once(1, at(0, 19), at(8)))], [])[1]
    == (19, :stay(mill, :finishing))
  expect recommitted([("Mill", Hours.once(1, at(0), at(8)))], [])[0] == (0, :stay(mill, :finishing))
  expect recommitted([("Home", Hours.once(1, at(0), at(8)))], []) == [(0, :stay(home, :at_home))]
}

test "waiting is reconsidered at the midnight" {
  shifts = [("Mill", Hours.once(0, at(16), at(23, 50))), ("Mill", Hours.once(1, at(0, 30), at(8)))]
  expect recommitted(shifts, []) == [(0, :trip(mill, home)), (20, :stay(home, :at_home))]
}

// Cy needs company, and these commitments keep her at a mill that's 10 minutes from a pub, which
// opens at 00:30. Returns day 1's outline if the pub closes for good at the midnight before.
fn after_the_pub_closes(patience: Int, shifts: [Hours]) -> List<(Int, Kind)> {
  trips = [("Mill", "Pub", 10), ("Mill", "Home", 600), ("Home", "Pub", 600)]
  opened = town_of(named(["Home", "Mill"]) + [the_pub([Hours.once(1, at(0, 30), at(2))])], trips)
  closed = town_of(named(["Home", "Mill"]) + [the_pub([])], trips)
  person = with_commitments(Character { ..cy, patience }, shifts.map(hours => ("Mill", hours)))
  var run = run_of(opened, [person]), rng = random.new(2)
  outline(run.carry_on(1, edit rng, closed).diaries[0], day: 1)
}

test "someone who is staying on for an outing goes on it, though the place has closed" {
  expect after_the_pub_closes(30, [Hours.once(0, at(0), at(23, 59))])[..3]
    == [(0, :stay(mill, :staying_on)), (20, :trip(mill, 2)), (30, :stay(2, :outing(0)))]
  expect after_the_pub_closes(30, [Hours.once(0, at(0), at(0))])[0] == (0, :trip(mill, home))
}

test "so does someone who is waiting, if the outing is within its patience at 23:59" {
  shifts = [Hours.once(0, at(0), at(20)), Hours.once(1, at(3), at(8))]
  expect after_the_pub_closes(21, shifts)[1] == (20, :trip(mill, 2))
  expect after_the_pub_closes(20, shifts)[1] == (at(3), :stay(mill, :commitment(1)))
}
