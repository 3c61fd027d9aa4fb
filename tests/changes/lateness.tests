// Changes that leave someone just enough time, call for a trip at the old time, or are too late.

import random
import routines { ChangeError, Character, Commitment, Entry, Hours, Kind, Place, Run, at }
import ../helpers { food, home, mill, named, outline, run_of, town_of, venue, village }
import ./scenes {
  bo, cy, cy_in_bed, day_1, far_pub_town, pub_id, pub_town, recommitted, with_commitments,
}

test "a new commitment is kept if there's just time for it" {
  var run = run_of(pub_town(), [cy]), rng = random.new(2)
  diary = run.carry_on(1, edit rng, characters: [cy_in_bed(at(0, 40))]).diaries[0]
  expect diary.entries[2]
    == Entry { start: day_1 + 40, end: day_1 + at(8), kind: :stay(home, :commitment(1)) }
}

test "the 20 minutes after a trip home come before a new commitment" {
  evening = ("Mill", Hours.once(0, at(16), at(23, 35)))
  expect recommitted([evening], [("Mill", Hours.once(1, at(0, 35), at(8)))])[1]
    == (15, :trip(home, mill))
  expect recommitted(
    [evening],
    [("Mill", Hours.once(1, at(0, 34), at(8)))],
  ) fails ChangeError.too_late("Bo", 0, 1474)
  expect recommitted(
    [evening],
    [("Home", Hours.once(1, at(0, 14), at(8)))],
  ) fails ChangeError.too_late("Bo", 0, 1454)
}

test "someone who is on the way to a commitment is on time, however long that trip now takes" {
  var run = run_of(village(minutes: 20), [bo(Hours.daily(at(0, 19), at(8)))]), rng = random.new(2)
  expect outline(run.carry_on(1, edit rng, town: village(minutes: 300)).diaries[0], day: 1)[..2]
    == [(0, :trip(home, mill)), (19, :stay(mill, :commitment(0)))]
}

test "a longer trip is made if there's just time for it, and otherwise takes the old time" {
  (minutes, taken) = each((30, 30), (31, 20))
  var run = run_of(village(minutes: 20), [bo(Hours.daily(at(0, 30), at(8)))]), rng = random.new(2)
  expect run.carry_on(1, edit rng, town: village(minutes: minutes)).diaries[0].entries[0]
    == Entry { start: day_1, end: day_1 + taken, kind: :trip(home, mill) }
}

test "someone who would be late in a slower town, or at a slower pace, has one trip at the old time" {
  (minutes, pace) = each((15, 100), (5, 300))
  person = bo(Hours.daily(at(0, 10), at(8)))
  var run = run_of(village(minutes: 5), [person]), rng = random.new(2)
  grown = run.carry_on(1, edit rng, village(minutes: minutes), [Character { ..person, pace }])
  expect outline(grown.diaries[0], day: 1) == [
    (0, :trip(home, mill)),
    (5, :stay(mill, :waiting)),
    (10, :stay(mill, :commitment(0))),
    (at(8), :trip(mill, home)),
    (at(8, 15), :stay(home, :at_home)),
    (at(23, 55), :trip(home, mill)),
  ]
}

test "the trip at the old time begins when the outing is over, and only if it's needed" {
  (bedtime, arrival) = each((40, 40), (45, 40), (49, 40), (50, 50))
  var run = run_of(pub_town(), [cy_in_bed(40)]), rng = random.new(2)
  var expected: List<(Int, Kind)> = [(0, :stay(pub_id, :outing(0))), (30, :trip(pub_id, home))]
  if arrival < bedtime { expected.push((arrival, :stay(home, :at_home))) }
  expected.push((bedtime, :stay(home, :commitment(1))))

  diary = run.carry_on(1, edit rng, far_pub_town(), [cy_in_bed(bedtime)]).diaries[0]
  expect outline(diary, day: 1)[..expected.size] == expected
}

test "someone who is early after the trip at the old time waits a minute, and may then go out" {
  cafe = 2
  closed = Place { name: "Cafe", purposes: ["food"], open: [] }
  before = village([closed], [("Home", "Mill", 5), ("Mill", "Cafe", 5)], minutes: 15)
  after = village([venue("Cafe", "food")], [("Home", "Mill", 61), ("Mill", "Cafe", 5)], minutes: 15)
  person = Character { ..bo(Hours.once(1, at(1), at(8))), needs: [food(400)] }
  var run = run_of(before, [person]), rng = random.new(2)
  expect outline(run.carry_on(1, edit rng, town: after).diaries[0], day: 1)[..7] == [
    (0, :trip(home, mill)),
    (5, :stay(mill, :waiting)),
    (6, :trip(mill, cafe)),
    (11, :stay(cafe, :outing(0))),
    (41, :trip(cafe, mill)),
    (46, :stay(mill, :waiting)),
    (at(1), :stay(mill, :commitment(0))),
  ]
}

// Bo leaves for the mill on day 0, and is there until 00:10 on day 2. On day 1 the way home goes
// from 20 minutes to 60, and he is due there at 00:55.
fn with_a_trip_set_about() -> Run {
  shifts = [
    ("Mill", Hours.once(1, at(0, 10), at(0, 10))),
    ("Home", Hours.once(2, at(0, 55), at(8))),
  ]
  var run = run_of(village(minutes: 20), [with_commitments(bo(Hours.daily(0, 0)), shifts)])
  var rng = random.new(2)
  _ = run.carry_on(1, edit rng, town: village(minutes: 60))
  run
}

test "a trip at the old time stands through a later change, and so does what was passed over" {
  var run = with_a_trip_set_about(), rng = random.new(2)
  person = run.characters[0]
  early = Commitment { place: "Home", hours: Hours.once(2, at(0, 9), at(0, 20)) }
  cast = [Character { ..person, commitments: [person.commitments[0], early] }]
  diary = run.carry_on(1, edit rng, village(minutes: each(1, 300)), cast).diaries[0]
  expect outline(diary, day: 1) == [
    (1440, :stay(mill, :commitment(0))),
    (1450, :trip(mill, home)),
    (1470, :stay(home, :at_home)),
  ]
}

test "someone who would be late at the old time too is refused, and the run is as it was" {
  var run = run_of(pub_town(), [cy_in_bed(40)]), rng = random.new(2)
  var untouched = copy run
  expect run.carry_on(1, edit rng, far_pub_town(), [cy_in_bed(39)]) fails ChangeError.too_late(
    "Cy",
    1,
    1479,
  )
  expect run.carry_on(1, edit rng) == untouched.carry_on(1, edit rng)
}

test "a new place has no old time" {
  var run = run_of(town_of(named(["Home"]), []), [Character { name: "Bo", home: "Home" }])
  var rng = random.new(2)
  expect run.carry_on(1, edit rng, village(minutes: 11), [
    bo(Hours.once(1, 10, 60)),
  ]) fails ChangeError.too_late("Bo", 0, 1450)
}

test "the old time is the one from just before this change" {
  var run = run_of(village(minutes: 5), [bo(Hours.once(5, 10, 60))]), rng = random.new(2)
  _ = run.carry_on(1, edit rng, town: village(minutes: 11))
  expect run.carry_on(1, edit rng, village(minutes: 20), [
    bo(Hours.once(2, 10, 60)),
  ]) fails ChangeError.too_late("Bo", 0, 2890)
}

test "the old time is the old town's at the old pace, and never at the new" {
  var run = run_of(village(minutes: 15), [Character { name: "Bo", home: "Home" }])
  var rng = random.new(2)
  slower = village(minutes: 40)

  // The old town would take 8 minutes at this pace.
  late = Character { ..bo(Hours.once(1, at(0, 14), at(8))), pace: 50 }
  expect run.carry_on(1, edit rng, slower, [late]) fails ChangeError.too_late("Bo", 0, 1454)

  on_time = Character { ..bo(Hours.once(1, at(0, 15), at(8))), pace: 50 }
  expect outline(run.carry_on(1, edit rng, slower, [on_time]).diaries[0], day: 1) == [
    (0, :trip(home, mill)),
    (15, :stay(mill, :commitment(0))),
    (at(8), :trip(mill, home)),
    (at(8, 20), :stay(home, :at_home)),
  ]
}

expect "{ChangeError.too_late("Cy", 1, 1479)}"
  == "Cy can't finish what it has set about, and get to commitment 1 by day 1 (tuesday) 00:39"
