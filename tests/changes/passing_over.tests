// Which commitments a character passes over after a change.

import random
import routines { ChangeError, Character, Hours, at }
import ../helpers { home, mill, outline, run_of, village }
import ./scenes { bo, recommitted, with_commitments }

test "a new commitment that began before the midnight is passed over, and can't clash" {
  night = ("Mill", Hours.once(0, at(23, 59), at(7)))
  expect recommitted([], [night, night]) == [(0, :stay(home, :at_home))]
  expect recommitted([], [("Home", Hours.once(1, at(0), at(7)))])[0]
    == (0, :stay(home, :commitment(0)))
  expect recommitted([], [("Mill", Hours.once(1, at(0), at(7)))]) fails ChangeError.too_late(
    "Bo",
    0,
    1440,
  )
}

test "so is one that begins before the end of a commitment that's being finished, but no other" {
  night = ("Mill", Hours.once(0, at(23), at(7)))
  expect recommitted([night], [("Home", Hours.once(1, at(6, 59), at(12)))]) == [
    (0, :stay(mill, :finishing)),
    (at(7), :trip(mill, home)),
    (at(7, 20), :stay(home, :at_home)),
  ]
  expect recommitted([night], [("Home", Hours.once(1, at(7), at(12)))]) fails ChangeError.too_late(
    "Bo",
    0,
    1860,
  )
}

test "what was passed over stays so when the run is next carried on" {
  var run = run_of(village(minutes: 20), [bo(Hours.once(1, at(0, 10), at(0, 10)))])
  var rng = random.new(2)
  _ = run.carry_on(1, edit rng, characters: [bo(Hours.once(2, at(0, 5), at(9)))])
  expect outline(run.carry_on(1, edit rng).diaries[0], day: 1)
    == [(1440, :stay(mill, :finishing)), (1450, :trip(mill, home)), (1470, :stay(home, :at_home))]
}

test "someone who is still finishing at a second change goes on passing commitments over" {
  person = bo(Hours.once(1, at(0, 10), at(0, 10)))
  var run = run_of(village(minutes: 20), [person]), rng = random.new(2)
  _ = run.carry_on(1, edit rng, characters: [Character { ..person, commitments: [] }])
  back = with_commitments(person, [
    ("Mill", person.commitments[0].hours),
    ("Home", Hours.once(2, 9, 60)),
  ])
  expect outline(run.carry_on(1, edit rng, characters: [back]).diaries[0], day: 1)
    == [(1440, :stay(mill, :finishing)), (1450, :trip(mill, home)), (1470, :stay(home, :at_home))]
}
