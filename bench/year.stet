// A year of 1,000 commuters. With the argument `unbroken` it's grown at once. Otherwise it's
// carried on a day at a time, and this prints the microseconds that each day took. The last line is
// the minutes that were spent at each place.

import random { Rng }
import routines { Character, Commitment, Hours, Need, Place, Run, Town, at }

const place_count = 100
const purposes: List<Text> = ["food", "company", "air"]

fn make_town(edit rng: Rng) -> Town {
  places = List.filled_by(place_count, i => {
    hours = Hours.daily(at(rng.between(6, 12)), at(rng.between(14, 23)))
    Place { name: "{i}", purposes: [purposes[i % 3]], open: [hours] }
  })

  spots = Map.of(places, place => (place.name, (rng.below(20), rng.below(20))))
  Town.new(places, (from, to) => {
    ((x, y), (to_x, to_y)) = (spots[from.name], spots[to.name])
    3 + (to_x - x).abs() + (to_y - y).abs()
  })
}

fn commuter(name: Str, edit rng: Rng) -> Character {
  home = "{rng.below(place_count)}"
  needs = [
    Need { purpose: "food", interval: 5 * 60, duration: 30 },
    Need { purpose: "company", interval: 24 * 60, duration: 90 },
    Need { purpose: "air", interval: 36 * 60, duration: 45 },
  ]

  commitments = [
    Commitment { place: home, hours: Hours.daily(at(23), at(7)) },
    Commitment { place: "{rng.below(place_count)}", hours: Hours.weekdays(at(9), at(17)) },
  ]

  Character { name, home, needs, commitments }
}

fn main() {
  var rng = random.new(1)
  town = make_town(edit rng)
  people = List.filled_by(1000, i => commuter("{i}", edit rng))
  if Env.args().has("unbroken") {
    year = routines.grow(town, people, 365, edit rng)
    return Console.print("{year.occupancy.map(total => total.minutes)}")
  }

  var (run, first) = Run.start(town, people, 1, edit rng)
  var minutes = first.occupancy.map(total => total.minutes)
  for day in 1..365 {
    began = Clock.monotonic()
    grown = run.carry_on(1, edit rng)
    Console.print("{day} {(Clock.monotonic() - began).micros()}")
    for place, total in grown.occupancy { minutes[place] += total.minutes }
  }

  Console.print("{minutes}")
}
