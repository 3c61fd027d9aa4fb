// The numbers that are given to what's being finished after a change.

import random
import routines { Character, Commitment, Hours, Kind, Need, Routines, at }
import ../helpers { home, mill, outline, run_of, village }
import ./scenes { cy, cy_in_bed, minutes_and_visits, pub_id, pub_town }

const sleep = Commitment { place: "Home", hours: Hours.daily(at(23), at(7)) }
const work = Commitment { place: "Mill", hours: Hours.weekdays(at(9), at(17)) }

fn su(commitments: [Commitment]) -> Character {
  Character { name: "Su", home: "Home", commitments: copy commitments }
}

fn su_on_day_1(commitments: [Commitment]) -> List<(Int, Kind)> {
  var run = run_of(village(minutes: 15), [su([sleep, work])]), rng = random.new(2)
  outline(run.carry_on(1, edit rng, characters: [su(commitments)]).diaries[0], day: 1)
}

test "a commitment that's being finished has its position in the new list" {
  expect su_on_day_1([work, sleep])[..4] == [
    (0, :stay(home, :commitment(1))),
    (at(7), :stay(home, :at_home)),
    (at(8, 45), :trip(home, mill)),
    (at(9), :stay(mill, :commitment(0))),
  ]
}

test "one that's gone or altered has no number" {
  earlier = Commitment { ..sleep, hours: Hours.daily(at(22), at(7)) }
  day = su_on_day_1(if each(true, false) { [] } else { [earlier, work] })
  expect day[..2] == [(0, :stay(home, :finishing)), (at(7), :stay(home, :at_home))]
}

test "a commitment is altered even if it only lists what it meets in another order" {
  before = su([Commitment { ..sleep, meets: ["rest", "warmth"] }])
  after = su([Commitment { ..sleep, meets: ["warmth", "rest"] }])
  var run = run_of(village(minutes: 15), [before]), rng = random.new(2)
  expect outline(run.carry_on(1, edit rng, characters: [after]).diaries[0], day: 1) == [
    (0, :stay(home, :finishing)),
    (at(7), :stay(home, :at_home)),
    (at(23), :stay(home, :commitment(0))),
  ]
}

test "a commitment that's being finished joins the next occurrence of itself, and of no other" {
  always = Commitment { place: "Home", hours: Hours.daily(at(7), at(7)) }
  errand = Commitment { place: "Home", hours: Hours.once(1, at(7), at(8)) }
  unused = Commitment { place: "Home", hours: Hours.weekly([], 0, 0) }
  var run = run_of(village(minutes: 15), [su([always])]), rng = random.new(2)
  expect outline(run.carry_on(1, edit rng, characters: [su([unused, always])]).diaries[0], day: 1)
    == [(0, :stay(home, :commitment(1)))]
  expect su_on_day_1([errand, Commitment { ..sleep, hours: Hours.once(5, 0, 0) }])[..2]
    == [(0, :stay(home, :finishing)), (at(7), :stay(home, :commitment(0)))]
}

fn cy_on_day_1(needs: [Need]) -> Routines {
  var run = run_of(pub_town(), [cy_in_bed(40)]), rng = random.new(2)
  run.carry_on(1, edit rng, characters: [Character { ..cy_in_bed(40), needs: copy needs }])
}

test "an outing that's being finished has its need's position in the new list" {
  grown = cy_on_day_1([Need { purpose: "company", interval: 6000, duration: 30 }] + cy.needs)
  expect outline(grown.diaries[0], day: 1)[..2]
    == [(0, :stay(pub_id, :outing(1))), (30, :trip(pub_id, home))]
}

test "an outing whose need is gone has no number, and is still a visit" {
  grown = cy_on_day_1([])
  expect outline(grown.diaries[0], day: 1)[..2]
    == [(0, :stay(pub_id, :finishing)), (30, :trip(pub_id, home))]
  expect minutes_and_visits(grown.occupancy[pub_id]) == (30, 1)
}
