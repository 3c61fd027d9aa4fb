// Runs that are carried on with no change.

import random
import routines { CharacterError, Commitment, Entry, Hours, Run, at }
import ./helpers { ada, food, home, mill, named, run_of, shift, town_of, venue, village }

test "a stay that's under way is a visit on both sides of the join" {
  var rng = random.new(1)
  var (run, first) = Run.start(village(), [ada([shift(Hours.once(0, at(23), at(2)))])], 1, edit rng)
  second = run.carry_on(1, edit rng)
  expect [first, second].map(part => (part.occupancy[mill].minutes, part.occupancy[mill].visits))
    == [(60, 1), (120, 1)]
}

test "a later diary's minutes and days are numbered from day 0" {
  var run = run_of(village(), [ada()]), rng = random.new(2)
  diary = run.carry_on(2, edit rng).diaries[0]
  expect (diary.start(), diary.end(), run.days) == (1440, 3 * 1440, 3)
  expect diary.at(1439) is none and diary.at(1440) is not none and diary.day(0).is_empty()
  expect diary.day(2) == [Entry { start: 2 * 1440, end: 3 * 1440, kind: :stay(home, :at_home) }]
}

test "a commitment that never stops is one stay in each diary" {
  from = each(at(0), at(9))
  var run = run_of(village(), [ada([shift(Hours.daily(from, from))])]), rng = random.new(2)
  for day in [1, 3] {
    expect run.carry_on(2, edit rng).diaries[0].entries
      == [Entry { start: day * 1440, end: (day + 2) * 1440, kind: :stay(mill, :commitment(0)) }]
  }
}

test "a trip or an outing may outlast several diaries" {
  town = town_of(named(["Home"]) + [venue("Mill", "food")], minutes: 3 * 1440)
  var run = run_of(town, [ada(needs: [food(1, duration: 3 * 1440)])]), rng = random.new(2)
  for day in 1..=5 {
    expect run.carry_on(1, edit rng).diaries[0].at(day * 1440 + 1)?.kind
      == if day < 3 { :trip(home, mill) } else { :stay(mill, :outing(0)) }
  }
}

test "a clash is refused once it's within a week of the end, and the run is left as it was" {
  party = Commitment { place: "Home", hours: Hours.once(20, at(9), at(10)) }
  var run = run_of(village(), [ada([shift(Hours.daily(at(9), at(17))), party])])
  var rng = random.new(2)
  var untouched = copy run
  expect run.carry_on(13, edit rng) fails CharacterError {
    character: "Ada",
    problem: :clash(0, 1, _),
  }

  expect run.carry_on(12, edit rng) == untouched.carry_on(12, edit rng)
}

test "a clash with the commitment that someone is on the way to is refused too" {
  shifts = [shift(Hours.once(20, at(23), at(7))), shift(Hours.once(21, at(5), at(9)))]
  var run = run_of(village(minutes: 20 * 1440), [ada(shifts)]), rng = random.new(2)
  _ = run.carry_on(13, edit rng)
  expect run.carry_on(1, edit rng) fails CharacterError { problem: :clash(0, 1, _), .. }
}
