// Four weeks of 2,000 diners in a town of 500 places, grown for a day and then carried on. With the
// argument `mixed` they have every pace between them, and otherwise they all have the usual one.
// This prints the number of entries, and the microseconds that they took.

import random
import routines { Character, Commitment, Hours, Need, Place, Run, Town, at }

const place_count = 500

fn make_town() -> Town {
  places = List.filled_by(place_count, i => {
    Place { name: "{i}", purposes: ["food {i % 10}"], open: [Hours.daily(at(6 + i % 7), at(23))] }
  })

  spots = Map.of_pairs(List.filled_by(place_count, i => (places[i].name, i % 19)))
  Town.new(places, (from, to) => 3 + (spots[to.name] - spots[from.name]).abs())
}

fn diner(i: Int, is_mixed: Bool) -> Character {
  home = "{i % place_count}"
  Character {
    name: "{i}",
    home,
    needs: [Need { purpose: "food {i % 10}", interval: 5 * 60, duration: 30 }],
    commitments: [Commitment { place: home, hours: Hours.daily(at(23), at(7)) }],
    pace: if is_mixed { 10 + i % 991 } else { 100 },
  }
}

fn main() {
  town = make_town()
  is_mixed = Env.args().has("mixed")
  people = List.filled_by(2000, i => diner(i, is_mixed))

  began = Clock.monotonic()
  var rng = random.new(1)
  var (run, first) = Run.start(town, people, 1, edit rng)
  diaries = first.diaries + run.carry_on(27, edit rng).diaries
  Console.print("{diaries.sum(diary => diary.entries.size)} {(Clock.monotonic() - began).micros()}")
}
