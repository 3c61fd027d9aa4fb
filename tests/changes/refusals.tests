// Towns that are refused, and what any refusal leaves behind. Lateness and repeated names have
// their own files.

import random
import routines { ChangeError, Character, CharacterError, Hours, at }
import ../helpers { home, named, run_of, town_of }
import ./scenes { cy, cy_in_bed, far_pub_town, pub_town, the_pub, with_commitments }

test "a new town has to keep the old places in order, and serve every need" {
  var run = run_of(pub_town(), [cy]), rng = random.new(2)
  expect run.carry_on(
    1,
    edit rng,
    town: town_of([the_pub()] + named(["Home"]), []),
  ) fails ChangeError.moved_place("Home", 0)
  expect run.carry_on(1, edit rng, town: pub_town([])) fails ChangeError.moved_place("Pub", 1)
  expect run.carry_on(
    1,
    edit rng,
    town: pub_town(named(["Inn"]) + [the_pub()]),
  ) fails ChangeError.moved_place("Pub", 1)
  expect run.carry_on(1, edit rng, town: pub_town(named(["Pub"]))) fails CharacterError {
    character: "Cy",
    problem: :unserved_need("company"),
  }

  expect run.town == pub_town() and run.days == 1
}

expect "{ChangeError.moved_place("Pub", 1)}" == "the new town has to keep Pub as place 1"

test "commitments that clash in a slower town are still refused" {
  person = with_commitments(cy, [
    ("Home", Hours.daily(at(23), at(7))),
    ("Pub", Hours.daily(at(7, 10), at(9))),
  ])
  var run = run_of(pub_town(), [person]), rng = random.new(2)
  expect run.carry_on(1, edit rng, town: far_pub_town()) fails CharacterError {
    problem: :clash(0, 1, _),
    ..,
  }
}

test "refusals leave a run and the generator as they were" {
  var rng = random.new(1)
  unbroken = routines.grow(pub_town(), [cy], 2, edit rng).diaries[0]

  var run = run_of(pub_town(), [cy]), untouched = copy rng
  newcomer = Character { ..cy, name: "Al" }
  expect run.carry_on(1, edit rng, characters: [cy_in_bed(at(0, 39))]) fails ChangeError.too_late(
    "Cy",
    1,
    1479,
  )
  expect run.carry_on(1, edit rng, characters: [
    newcomer,
    cy_in_bed(at(0, 39)),
  ]) fails ChangeError.too_late("Cy", 1, 1479)
  expect run.carry_on(
    1,
    edit rng,
    town: town_of([the_pub()] + named(["Home"]), []),
  ) fails ChangeError.moved_place("Home", 0)
  expect run.carry_on(1, edit rng, characters: [cy, cy]) fails ChangeError.repeated_name("Cy")
  expect run.carry_on(1, edit rng, characters: [
    cy,
    Character { ..newcomer, home: "Barge" },
  ]) fails CharacterError { character: "Al", problem: :unknown_place("Barge") }

  expect run.carry_on(1, edit rng).diaries.map(diary => diary.entries) == [unbroken.day(1)]
  expect rng.next() == untouched.next()
}
