// A town of 100 places with daily hours, and commuters to live in it.

import random { Rng }
import routines { Character, Commitment, Hours, Need, Place, Town, at }

const place_count = 100
const purposes: List<Text> = ["food", "company", "air"]

pub fn make_town(edit rng: Rng) -> Town {
  places = List.filled_by(place_count, i => {
    hours = Hours.daily(at(rng.between(6, 12)), at(rng.between(14, 23)))
    Place { name: "{i}", purposes: [purposes[i % 3]], open: [hours] }
  })

  spots = Map.of(places, place => (place.name, (rng.below(20), rng.below(20))))
  Town.new(places, (from, to) => {
    ((x, y), (to_x, to_y)) = (spots[from.name], spots[to.name])
    3 + (to_x - x).abs() + (to_y - y).abs()
  })
}

pub fn commuter(name: Str, edit rng: Rng) -> Character {
  home = "{rng.below(place_count)}"
  needs = [
    Need { purpose: "food", interval: 5 * 60, duration: 30 },
    Need { purpose: "company", interval: 24 * 60, duration: 90 },
    Need { purpose: "air", interval: 36 * 60, duration: 45 },
  ]

  commitments = [
    Commitment { place: home, hours: Hours.daily(at(23), at(7)) },
    Commitment { place: "{rng.below(place_count)}", hours: Hours.weekdays(at(9), at(17)) },
  ]

  Character { name, home, needs, commitments }
}
