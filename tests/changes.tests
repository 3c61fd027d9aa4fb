// Runs whose town or cast changes.

import random
import routines {
  ChangeError, Character, CharacterError, Commitment, Diary, Entry, Hours, Kind, Need, Occupancy,
  Place, Run, Town, at,
}
import ./helpers { cafe_town, food, home, mill, named, outline, run_of, town_of, village }

const day_1 = 1440

fn minutes_and_visits(total: Occupancy) -> (Int, Int) { (total.minutes, total.visits) }

fn bo(hours: Hours) -> Character {
  Character { name: "Bo", home: "Home", commitments: [Commitment { place: "Mill", hours }] }
}

test "a trip that's under way takes its old time, and later ones take the new" {
  var run = run_of(village(minutes: 20), [bo(Hours.daily(at(16), at(23, 50)))]), rng = random.new(2)
  grown = run.carry_on(1, edit rng, town: village(minutes: 40))
  expect outline(grown.diaries[0], day: 1) == [
    (0, :trip(mill, home)),
    (10, :stay(home, :at_home)),
    (at(15, 20), :trip(home, mill)),
    (at(16), :stay(mill, :commitment(0))),
    (at(23, 50), :trip(mill, home)),
  ]

  expect minutes_and_visits(grown.occupancy[mill]) == (470, 1)
  expect run.carry_on(1, edit rng).diaries[0].entries[0].end == 2 * 1440 + 30
}

test "a longer trip is made if there's just time for it, and otherwise takes the old time" {
  (minutes, taken) = each((30, 30), (31, 20))
  var run = run_of(village(minutes: 20), [bo(Hours.daily(at(0, 30), at(8)))]), rng = random.new(2)
  expect run.carry_on(1, edit rng, town: village(minutes: minutes)).diaries[0].entries[0]
    == Entry { start: day_1, end: day_1 + taken, kind: :trip(home, mill) }
}

test "someone who is on the way to a commitment is on time, however long that trip now takes" {
  var run = run_of(village(minutes: 20), [bo(Hours.daily(at(0, 19), at(8)))]), rng = random.new(2)
  expect outline(run.carry_on(1, edit rng, town: village(minutes: 300)).diaries[0], day: 1)[..2]
    == [(0, :trip(home, mill)), (19, :stay(mill, :commitment(0)))]
}

const pub_id = 1
const inn = 2

fn the_pub(open: [Hours] = [Hours.daily(at(23, 30), at(1))]) -> Place {
  Place { name: "Pub", purposes: ["company"], open: copy open }
}

fn pub_town(others: [Place] = [the_pub()]) -> Town {
  town_of(named(["Home"]) + others, [("Home", "Pub", 10), ("Home", "Inn", 15)])
}

const cy = Character {
  name: "Cy",
  home: "Home",
  needs: [Need { purpose: "company", interval: 600, duration: 60 }],
  commitments: [Commitment { place: "Home", hours: Hours.once(0, at(0), at(23, 20)) }],
}

test "someone finishes an outing at a place that has closed, and then goes to a new one" {
  var run = run_of(pub_town(), [cy]), rng = random.new(2)
  the_inn = Place { name: "Inn", purposes: ["company"], open: [Hours.daily(at(18), at(22))] }
  grown = run.carry_on(7, edit rng, town: pub_town([the_pub([]), the_inn]))
  diary = grown.diaries[0]
  expect outline(diary, day: 1)[..3]
    == [(0, :stay(pub_id, :outing(0))), (30, :trip(pub_id, home)), (40, :stay(home, :at_home))]

  expect diary.entries
      .filter(entry => entry.kind == :stay(inn, :outing(0)))
      .map(entry => (entry.start, entry.end))
    == List.filled_by(7, i => (day_1 + i * 1440 + at(18), day_1 + i * 1440 + at(19)))

  expect minutes_and_visits(grown.occupancy[pub_id]) == (30, 1)
  expect minutes_and_visits(grown.occupancy[inn]) == (420, 7)
}

test "a new town has to keep the old places in order, and serve every need" {
  var run = run_of(pub_town(), [cy]), rng = random.new(2)
  expect run.carry_on(
    1,
    edit rng,
    town: town_of([the_pub()] + named(["Home"]), []),
  ) fails ChangeError.moved_place("Home", 0)
  expect run.carry_on(1, edit rng, town: pub_town([])) fails ChangeError.moved_place("Pub", 1)
  expect run.carry_on(
    1,
    edit rng,
    town: pub_town(named(["Inn"]) + [the_pub()]),
  ) fails ChangeError.moved_place("Pub", 1)
  expect run.carry_on(1, edit rng, town: pub_town(named(["Pub"]))) fails CharacterError {
    character: "Cy",
    problem: :unserved_need("company"),
  }

  expect run.town == pub_town() and run.days == 1
}

expect "{ChangeError.moved_place("Pub", 1)}" == "the new town has to keep Pub as place 1"

expect "{ChangeError.too_late("Cy", 1, 1479)}"
  == "Cy can't finish what it has set about, and get to commitment 1 by day 1 (tuesday) 00:39"

expect "{ChangeError.repeated_name("Cy")}" == "two characters are named Cy"

fn cy_at_home(from: Int) -> Character {
  second = Commitment { place: "Home", hours: Hours.once(1, from, at(2)) }
  Character { ..cy, commitments: cy.commitments + [second] }
}

test "refusals leave a run and the generator as they were" {
  var rng = random.new(1)
  unbroken = routines.grow(pub_town(), [cy], 2, edit rng).diaries[0]

  var run = run_of(pub_town(), [cy]), untouched = copy rng
  newcomer = Character { ..cy, name: "Al" }
  expect run.carry_on(1, edit rng, characters: [cy_at_home(at(0, 39))]) fails ChangeError.too_late(
    "Cy",
    1,
    1479,
  )
  expect run.carry_on(1, edit rng, characters: [
    newcomer,
    cy_at_home(at(0, 39)),
  ]) fails ChangeError.too_late("Cy", 1, 1479)
  expect run.carry_on(
    1,
    edit rng,
    town: town_of([the_pub()] + named(["Home"]), []),
  ) fails ChangeError.moved_place("Home", 0)
  expect run.carry_on(1, edit rng, characters: [cy, cy]) fails ChangeError.repeated_name("Cy")
  expect run.carry_on(1, edit rng, characters: [
    cy,
    Character { ..newcomer, home: "Barge" },
  ]) fails CharacterError { character: "Al", problem: :unknown_place("Barge") }

  expect run.carry_on(1, edit rng).diaries.map(diary => diary.entries) == [unbroken.day(1)]
  expect rng.next() == untouched.next()
}

test "a new commitment is kept if there's just time for it" {
  var run = run_of(pub_town(), [cy]), rng = random.new(2)
  diary = run.carry_on(1, edit rng, characters: [cy_at_home(at(0, 40))]).diaries[0]
  expect diary.entries[2]
    == Entry { start: day_1 + 40, end: day_1 + 120, kind: :stay(home, :commitment(1)) }
}

test "a cast with a repeated name can be carried on, but not changed while it has that name" {
  var run = run_of(pub_town(), [cy, cy]), rng = random.new(2)
  expect run.carry_on(1, edit rng, characters: [cy]) fails ChangeError.repeated_name("Cy")
  expect run.carry_on(1, edit rng, town: pub_town([the_pub([])])) fails ChangeError.repeated_name(
    "Cy"
  )
  expect run.carry_on(1, edit rng).diaries.size == 2
  expect run.carry_on(1, edit rng, pub_town(), [cy, cy]).diaries.size == 2
}

fn di(house: Str) -> Character {
  commitments = [
    Commitment { place: house, hours: Hours.daily(at(23), at(7)) },
    Commitment { place: "Mill", hours: Hours.daily(at(9), at(17)) },
  ]

  Character { name: "Di", home: house, commitments }
}

test "someone who moves house finishes the night at the old one" {
  (cottage, flat) = (0, 2)
  town =
    town_of(named(["Cottage", "Mill", "Flat"]), [("Flat", "Cottage", 10), ("Flat", "Mill", 30)])
  var run = run_of(town, [di("Cottage")]), rng = random.new(2)
  expect outline(run.carry_on(1, edit rng, characters: [di("Flat")]).diaries[0], day: 1) == [
    (0, :stay(cottage, :finishing)),
    (at(7), :trip(cottage, flat)),
    (at(7, 10), :stay(flat, :at_home)),
    (at(8, 30), :trip(flat, mill)),
    (at(9), :stay(mill, :commitment(1))),
    (at(17), :trip(mill, flat)),
    (at(17, 30), :stay(flat, :at_home)),
    (at(23), :stay(flat, :commitment(0))),
  ]
}

// A hundred of one kind, who are named by a letter and a number.
fn hundred(letter: Str, kind: Character) -> List<Character> {
  List.filled_by(100, i => Character { ..kind, name: "{letter}{i}" })
}

fn goes_to(diary: Diary, place: Int) -> Bool {
  diary.entries.any(entry => entry.kind is :stay(there, :outing(_)) and there == place)
}

test "regulars keep to the old cafe, whoever comes and goes, and newcomers try the new one" {
  diner = Character { name: "", home: "Home", needs: [food(600)], curiosity: 0 }
  regulars = hundred("R", diner)
  var run = run_of(cafe_town([("Old Cafe", 20)]), regulars, days: 7), rng = random.new(2)
  town = cafe_town([("Old Cafe", 20), ("New Cafe", 5)])
  var same_cast = copy run
  theirs = same_cast.carry_on(7, edit rng, town).diaries

  diaries = run.carry_on(7, edit rng, town, hundred("N", diner) + regulars[1..].reversed()).diaries
  expect diaries[100..] == theirs[1..].reversed()
  expect diaries[100..].all(diary => goes_to(diary, 1) and not goes_to(diary, 2))
  expect diaries[..100].count(diary => goes_to(diary, 2)) > 50
}

test "a need goes on building up only if it's exactly as before" {
  feast = Commitment { place: "Home", hours: Hours.once(0, at(0), at(23)), meets: ["food"] }
  diner = Character { name: "", home: "Home", needs: [food(2400)], commitments: [feast] }
  var run = run_of(cafe_town([("Cafe", 5)]), hundred("D", diner)), rng = random.new(2)
  var twin = copy run

  curious = run.carry_on(1, edit rng, characters: hundred("D", Character { ..diner, curiosity: 9 }))
  expect curious.diaries.count(diary => goes_to(diary, 1)) == 0

  slower =
    twin.carry_on(1, edit rng, characters: hundred("D", Character { ..diner, needs: [food(2401)] }))
  expect slower.diaries.count(diary => goes_to(diary, 1)) > 25
}

fn with_commitments(person: Character, commitments: [(Str, Hours)]) -> Character {
  Character {
    ..person,
    commitments: commitments.map(((place, hours)) => Commitment { place, hours }),
  }
}

// Returns day 1's outline for someone whose commitments change after day 0, 20 minutes from a mill.
fn recommitted(before: [(Str, Hours)], after: [(Str, Hours)]) -> List<(Int, Kind)> {
  person = Character { name: "Bo", home: "Home" }
  var run = run_of(village(minutes: 20), [with_commitments(person, before)]), rng = random.new(2)
  outline(
    run.carry_on(1, edit rng, characters: [with_commitments(person, after)]).diaries[0],
    day: 1,
  )
}

test "a new commitment that began before the midnight is passed over, and can't clash" {
  night = ("Mill", Hours.once(0, at(23, 59), at(7)))
  expect recommitted([], [night, night]) == [(0, :stay(home, :at_home))]
  expect recommitted([], [("Home", Hours.once(1, at(0), at(7)))])[0]
    == (0, :stay(home, :commitment(0)))
  expect recommitted([], [("Mill", Hours.once(1, at(0), at(7)))]) fails ChangeError.too_late(
    "Bo",
    0,
    1440,
  )
}

test "so is one that begins before the end of a commitment that's being finished, but no other" {
  night = ("Mill", Hours.once(0, at(23), at(7)))
  expect recommitted([night], [("Home", Hours.once(1, at(6, 59), at(12)))]) == [
    (0, :stay(mill, :finishing)),
    (at(7), :trip(mill, home)),
    (at(7, 20), :stay(home, :at_home)),
  ]
  expect recommitted([night], [("Home", Hours.once(1, at(7), at(12)))]) fails ChangeError.too_late(
    "Bo",
    0,
    1860,
  )
}

test "what was passed over stays so when the run is next carried on" {
  var run = run_of(village(minutes: 20), [bo(Hours.once(1, at(0, 10), at(0, 10)))])
  var rng = random.new(2)
  _ = run.carry_on(1, edit rng, characters: [bo(Hours.once(2, at(0, 5), at(9)))])
  expect outline(run.carry_on(1, edit rng).diaries[0], day: 1)
    == [(1440, :stay(mill, :finishing)), (1450, :trip(mill, home)), (1470, :stay(home, :at_home))]
}

test "a commitment that's dropped is kept only by someone who has left for it" {
  expect recommitted([("Mill", Hours.once(1, at(0, 20), at(8)))], [])
    == [(0, :stay(home, :at_home))]
  expect recommitted([("Mill", Hours.once(1, at(0, 19), at(8)))], [])[1]
    == (19, :stay(mill, :finishing))
  expect recommitted([("Mill", Hours.once(1, at(0), at(8)))], [])[0] == (0, :stay(mill, :finishing))
  expect recommitted([("Home", Hours.once(1, at(0), at(8)))], []) == [(0, :stay(home, :at_home))]
}

test "the 20 minutes after a trip home come before a new commitment" {
  evening = ("Mill", Hours.once(0, at(16), at(23, 35)))
  expect recommitted([evening], [("Mill", Hours.once(1, at(0, 35), at(8)))])[1]
    == (15, :trip(home, mill))
  expect recommitted(
    [evening],
    [("Mill", Hours.once(1, at(0, 34), at(8)))],
  ) fails ChangeError.too_late("Bo", 0, 1474)
  expect recommitted(
    [evening],
    [("Home", Hours.once(1, at(0, 14), at(8)))],
  ) fails ChangeError.too_late("Bo", 0, 1454)
}

test "waiting is reconsidered at the midnight" {
  shifts = [("Mill", Hours.once(0, at(16), at(23, 50))), ("Mill", Hours.once(1, at(0, 30), at(8)))]
  expect recommitted(shifts, []) == [(0, :trip(mill, home)), (20, :stay(home, :at_home))]
}

// Cy needs company, and these commitments keep her at a mill that's 10 minutes from a pub, which
// opens at 00:30. Returns day 1's outline if the pub closes for good at the midnight before.
fn after_the_pub_closes(patience: Int, shifts: [Hours]) -> List<(Int, Kind)> {
  trips = [("Mill", "Pub", 10), ("Mill", "Home", 600), ("Home", "Pub", 600)]
  opened = town_of(named(["Home", "Mill"]) + [the_pub([Hours.once(1, at(0, 30), at(2))])], trips)
  closed = town_of(named(["Home", "Mill"]) + [the_pub([])], trips)
  person = with_commitments(Character { ..cy, patience }, shifts.map(hours => ("Mill", hours)))
  var run = run_of(opened, [person]), rng = random.new(2)
  outline(run.carry_on(1, edit rng, closed).diaries[0], day: 1)
}

test "someone who is staying on for an outing goes on it, though the place has closed" {
  expect after_the_pub_closes(30, [Hours.once(0, at(0), at(23, 59))])[..3]
    == [(0, :stay(mill, :staying_on)), (20, :trip(mill, 2)), (30, :stay(2, :outing(0)))]
  expect after_the_pub_closes(30, [Hours.once(0, at(0), at(0))])[0] == (0, :trip(mill, home))
}

test "so does someone who is waiting, if the outing is within its patience at 23:59" {
  shifts = [Hours.once(0, at(0), at(20)), Hours.once(1, at(3), at(8))]
  expect after_the_pub_closes(21, shifts)[1] == (20, :trip(mill, 2))
  expect after_the_pub_closes(20, shifts)[1] == (at(3), :stay(mill, :commitment(1)))
}

test "a newcomer is in a commitment that's under way, and so is someone who has come back" {
  night_worker = bo(Hours.daily(at(22), at(6)))
  var run = run_of(village(minutes: 20), [bo(Hours.daily(at(9), at(17)))]), rng = random.new(2)
  expect run.carry_on(1, edit rng, characters: []).diaries.is_empty()
  expect run.carry_on(1, edit rng, characters: [night_worker]).diaries[0].entries[0]
    == Entry { start: 2 * 1440, end: 2 * 1440 + at(6), kind: :stay(mill, :commitment(0)) }
}

test "a newcomer lives as it would from day 0, by one of the caller's numbers" {
  town = cafe_town([("Near", 5), ("Far", 20)])
  people = hundred("N", Character { name: "", home: "Home", needs: [food(600)] })[..3]
  var rng = random.new(2), same = random.new(2)
  var run = run_of(town, people[..1], days: 7)
  late = run.carry_on(3, edit rng, characters: [people[1], people[0], people[2]]).diaries
  early = routines.grow(town, people[1..], 3, edit same).diaries
  expect [late[0], late[2]].map(diary => outline(diary, day: 1))
    == early.map(diary => outline(diary, day: 1).map(((start, kind)) => (start + 7 * 1440, kind)))
  expect rng.next() == same.next()
}

test "someone who would be late in a slower town, or at a slower pace, has one trip at the old time" {
  (minutes, pace) = each((15, 100), (5, 300))
  person = bo(Hours.daily(at(0, 10), at(8)))
  var run = run_of(village(minutes: 5), [person]), rng = random.new(2)
  grown = run.carry_on(1, edit rng, village(minutes: minutes), [Character { ..person, pace }])
  expect outline(grown.diaries[0], day: 1) == [
    (0, :trip(home, mill)),
    (5, :stay(mill, :waiting)),
    (10, :stay(mill, :commitment(0))),
    (at(8), :trip(mill, home)),
    (at(8, 15), :stay(home, :at_home)),
    (at(23, 55), :trip(home, mill)),
  ]
}

fn cy_in_bed(from: Int) -> Character {
  second = Commitment { place: "Home", hours: Hours.once(1, from, at(8)) }
  Character { ..cy, commitments: cy.commitments + [second] }
}

fn far_pub_town() -> Town {
  town_of(named(["Home"]) + [the_pub()], [("Home", "Pub", 20)])
}

test "the trip at the old time begins when the outing is over, and only if it's needed" {
  (bedtime, arrival) = each((40, 40), (45, 40), (49, 40), (50, 50))
  var run = run_of(pub_town(), [cy_in_bed(40)]), rng = random.new(2)
  var expected: List<(Int, Kind)> = [(0, :stay(pub_id, :outing(0))), (30, :trip(pub_id, home))]
  if arrival < bedtime { expected.push((arrival, :stay(home, :at_home))) }
  expected.push((bedtime, :stay(home, :commitment(1))))

  diary = run.carry_on(1, edit rng, far_pub_town(), [cy_in_bed(bedtime)]).diaries[0]
  expect outline(diary, day: 1)[..expected.size] == expected
}

test "someone who would be late at the old time too is refused, and the run is as it was" {
  var run = run_of(pub_town(), [cy_in_bed(40)]), rng = random.new(2)
  var untouched = copy run
  expect run.carry_on(1, edit rng, far_pub_town(), [cy_in_bed(39)]) fails ChangeError.too_late(
    "Cy",
    1,
    1479,
  )
  expect run.carry_on(1, edit rng) == untouched.carry_on(1, edit rng)
}

test "a new place has no old time" {
  var run = run_of(town_of(named(["Home"]), []), [Character { name: "Bo", home: "Home" }])
  var rng = random.new(2)
  expect run.carry_on(1, edit rng, village(minutes: 11), [
    bo(Hours.once(1, 10, 60)),
  ]) fails ChangeError.too_late("Bo", 0, 1450)
}

test "the old time is the one from just before this change" {
  var run = run_of(village(minutes: 5), [bo(Hours.once(5, 10, 60))]), rng = random.new(2)
  _ = run.carry_on(1, edit rng, town: village(minutes: 11))
  expect run.carry_on(1, edit rng, village(minutes: 20), [
    bo(Hours.once(2, 10, 60)),
  ]) fails ChangeError.too_late("Bo", 0, 2890)
}

test "commitments that clash in a slower town are still refused" {
  person = with_commitments(cy, [
    ("Home", Hours.daily(at(23), at(7))),
    ("Pub", Hours.daily(at(7, 10), at(9))),
  ])
  var run = run_of(pub_town(), [person]), rng = random.new(2)
  expect run.carry_on(1, edit rng, town: far_pub_town()) fails CharacterError {
    problem: :clash(0, 1, _),
    ..,
  }
}

// Bo leaves for the mill on day 0, and is there until 00:10 on day 2. On day 1 the way home goes
// from 20 minutes to 60, and he is due there at 00:55.
fn with_a_trip_set_about() -> Run {
  shifts = [
    ("Mill", Hours.once(1, at(0, 10), at(0, 10))),
    ("Home", Hours.once(2, at(0, 55), at(8))),
  ]
  var run = run_of(village(minutes: 20), [with_commitments(bo(Hours.daily(0, 0)), shifts)])
  var rng = random.new(2)
  _ = run.carry_on(1, edit rng, town: village(minutes: 60))
  run
}

test "a trip at the old time stands through a later change, and so does what was passed over" {
  var run = with_a_trip_set_about(), rng = random.new(2)
  person = run.characters[0]
  early = Commitment { place: "Home", hours: Hours.once(2, at(0, 9), at(0, 20)) }
  cast = [Character { ..person, commitments: [person.commitments[0], early] }]
  diary = run.carry_on(1, edit rng, village(minutes: each(1, 300)), cast).diaries[0]
  expect outline(diary, day: 1) == [
    (1440, :stay(mill, :commitment(0))),
    (1450, :trip(mill, home)),
    (1470, :stay(home, :at_home)),
  ]
}

const sleep = Commitment { place: "Home", hours: Hours.daily(at(23), at(7)) }
const work = Commitment { place: "Mill", hours: Hours.weekdays(at(9), at(17)) }

fn su(commitments: [Commitment]) -> Character {
  Character { name: "Su", home: "Home", commitments: copy commitments }
}

fn su_on_day_1(commitments: [Commitment]) -> List<(Int, Kind)> {
  var run = run_of(village(minutes: 15), [su([sleep, work])]), rng = random.new(2)
  outline(run.carry_on(1, edit rng, characters: [su(commitments)]).diaries[0], day: 1)
}

test "a commitment that's being finished has its position in the new list" {
  expect su_on_day_1([work, sleep])[..4] == [
    (0, :stay(home, :commitment(1))),
    (at(7), :stay(home, :at_home)),
    (at(8, 45), :trip(home, mill)),
    (at(9), :stay(mill, :commitment(0))),
  ]
}

test "one that's gone or altered has no number" {
  earlier = Commitment { ..sleep, hours: Hours.daily(at(22), at(7)) }
  day = su_on_day_1(if each(true, false) { [] } else { [earlier, work] })
  expect day[..2] == [(0, :stay(home, :finishing)), (at(7), :stay(home, :at_home))]
}

fn cy_on_day_1(needs: [Need]) -> routines.Routines {
  var run = run_of(pub_town(), [cy_in_bed(40)]), rng = random.new(2)
  run.carry_on(1, edit rng, characters: [Character { ..cy_in_bed(40), needs: copy needs }])
}

test "an outing that's being finished has its need's position in the new list" {
  grown = cy_on_day_1([Need { purpose: "company", interval: 6000, duration: 30 }] + cy.needs)
  expect outline(grown.diaries[0], day: 1)[..2]
    == [(0, :stay(pub_id, :outing(1))), (30, :trip(pub_id, home))]
}

test "an outing whose need is gone has no number, and is still a visit" {
  grown = cy_on_day_1([])
  expect outline(grown.diaries[0], day: 1)[..2]
    == [(0, :stay(pub_id, :finishing)), (30, :trip(pub_id, home))]
  expect minutes_and_visits(grown.occupancy[pub_id]) == (30, 1)
}

test "a commitment that's being finished joins the next occurrence of itself, and of no other" {
  always = Commitment { place: "Home", hours: Hours.daily(at(7), at(7)) }
  errand = Commitment { place: "Home", hours: Hours.once(1, at(7), at(8)) }
  unused = Commitment { place: "Home", hours: Hours.weekly([], 0, 0) }
  var run = run_of(village(minutes: 15), [su([always])]), rng = random.new(2)
  expect outline(run.carry_on(1, edit rng, characters: [su([unused, always])]).diaries[0], day: 1)
    == [(0, :stay(home, :commitment(1)))]
  expect su_on_day_1([errand, Commitment { ..sleep, hours: Hours.once(5, 0, 0) }])[..2]
    == [(0, :stay(home, :finishing)), (at(7), :stay(home, :commitment(0)))]
}

test "someone who is still finishing at a second change goes on passing commitments over" {
  person = bo(Hours.once(1, at(0, 10), at(0, 10)))
  var run = run_of(village(minutes: 20), [person]), rng = random.new(2)
  _ = run.carry_on(1, edit rng, characters: [Character { ..person, commitments: [] }])
  back = with_commitments(person, [
    ("Mill", person.commitments[0].hours),
    ("Home", Hours.once(2, 9, 60)),
  ])
  expect outline(run.carry_on(1, edit rng, characters: [back]).diaries[0], day: 1)
    == [(1440, :stay(mill, :finishing)), (1450, :trip(mill, home)), (1470, :stay(home, :at_home))]
}

test "after finishing an outing, someone stays on only while the place is open" {
  (closes, next) =
    each((at(0, 50), Kind.stay(pub_id, :staying_on)), (at(0, 49), Kind.trip(pub_id, home)))
  var run = run_of(pub_town(), [cy]), rng = random.new(2)
  the_inn = Place { name: "Inn", purposes: ["food"], open: [Hours.once(1, at(1, 40), at(3))] }
  town = pub_town([the_pub([Hours.daily(at(23, 30), closes)]), the_inn])
  diary = run.carry_on(1, edit rng, town, [Character { ..cy, needs: [food(1)] }]).diaries[0]
  expect outline(diary, day: 1)[..2] == [(0, :stay(pub_id, :finishing)), (30, next)]
}

fn cast_of(names: [Str]) -> List<Character> { names.map(name => Character { ..cy, name }) }

test "a change is accepted if it leaves a repeated name out" {
  var run = run_of(pub_town(), cast_of(["Lu", "Bo", "Lu"])), rng = random.new(2)
  var unchanged = copy run, same = copy rng
  bo_diary = unchanged.carry_on(1, edit rng).diaries[1]

  names: List<Str> = each([], ["Bo"], ["Bo", "Lu A", "Lu B"])
  diaries = run.carry_on(1, edit rng, characters: cast_of(names)).diaries
  expect diaries.size == names.size and diaries.first_items(1).all(diary => diary == bo_diary)

  // The others are newcomers, who begin at home and each take a number.
  for i in 1..diaries.size {
    expect diaries[i].entries[0].kind == :stay(home, :at_home)
    _ = same.next()
  }

  expect rng.next() == same.next()
}

test "it's refused if anyone who would carry on has that name" {
  var run = run_of(pub_town(), cast_of(["Bo", "Lu", "Lu"])), rng = random.new(2)
  cast = cast_of(each(["Bo", "Lu"], ["Lu", "Lu"]))
  expect run.carry_on(1, edit rng, characters: cast) fails ChangeError.repeated_name("Lu")
  expect run.carry_on(1, edit rng, town: far_pub_town()) fails ChangeError.repeated_name("Lu")
}
