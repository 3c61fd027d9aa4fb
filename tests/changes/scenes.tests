// The towns and people that the tests of changes share. A change comes after day 0, unless a test
// says otherwise.

import random
import routines { Character, Commitment, Hours, Kind, Need, Occupancy, Place, Town, at }
import ../helpers { home, named, outline, run_of, shift, town_of, village }

pub const day_1 = 1440

// The places after the home in a pub town, if it has them.
pub const pub_id = 1
pub const inn = 2

pub fn the_pub(open: [Hours] = [Hours.daily(at(23, 30), at(1))]) -> Place {
  Place { name: "Pub", purposes: ["company"], open: copy open }
}

pub fn pub_town(others: [Place] = [the_pub()]) -> Town {
  town_of(named(["Home"]) + others, [("Home", "Pub", 10), ("Home", "Inn", 15)])
}

pub fn far_pub_town() -> Town {
  town_of(named(["Home"]) + [the_pub()], [("Home", "Pub", 20)])
}

// With the usual pub, Cy has an outing there from 23:30 on day 0 until 00:30.
pub const cy = Character {
  name: "Cy",
  home: "Home",
  needs: [Need { purpose: "company", interval: 600, duration: 60 }],
  commitments: [Commitment { place: "Home", hours: Hours.once(0, at(0), at(23, 20)) }],
}

// Cy also has to be at home from this time on day 1 until 08:00.
pub fn cy_in_bed(from: Int) -> Character {
  second = Commitment { place: "Home", hours: Hours.once(1, from, at(8)) }
  Character { ..cy, commitments: cy.commitments + [second] }
}

pub fn bo(hours: Hours) -> Character {
  Character { name: "Bo", home: "Home", commitments: [shift(hours)] }
}

pub fn with_commitments(person: Character, commitments: [(Str, Hours)]) -> Character {
  Character {
    ..person,
    commitments: commitments.map(((place, hours)) => Commitment { place, hours }),
  }
}

// Returns day 1's outline for someone whose commitments change after day 0, 20 minutes from a mill.
pub fn recommitted(before: [(Str, Hours)], after: [(Str, Hours)]) -> List<(Int, Kind)> {
  person = Character { name: "Bo", home: "Home" }
  var run = run_of(village(minutes: 20), [with_commitments(person, before)]), rng = random.new(2)
  outline(
    run.carry_on(1, edit rng, characters: [with_commitments(person, after)]).diaries[0],
    day: 1,
  )
}

pub fn minutes_and_visits(total: Occupancy) -> (Int, Int) { (total.minutes, total.visits) }
