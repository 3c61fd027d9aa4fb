// Holds the diary of README.md's example, entry by entry.
//
// The model draws its numbers with the same calls as the package, so it wouldn't notice if a new
// release of Stet changed `between` or `weighted`, and with them every user's diaries. This would.
// Change example.txt only along with a rule.

import random
import routines {
  Character, Commitment, Entry, Hours, Need, Place, Road, Run, Town, at, clock_text,
}

const expected: [u8] = embed "example.txt"

fn example_town() -> Town {
  places = [
    Place { name: "Cottage" },
    Place { name: "Mill" },
    Place { name: "Bakery", purposes: ["food"], open: [Hours.daily(at(7), at(14))] },
    Place { name: "Inn", purposes: ["food", "company"], open: [Hours.daily(at(12), at(23))] },
  ]

  roads = [
    Road { from: "Cottage", to: "Bakery", minutes: 5 },
    Road { from: "Bakery", to: "Mill", minutes: 10 },
    Road { from: "Mill", to: "Inn", minutes: 5 },
  ]

  Town.with_roads(places, roads)
}

const ada = Character {
  name: "Ada",
  home: "Cottage",
  needs: [
    Need { purpose: "food", interval: 5 * 60, duration: 30 },
    Need { purpose: "company", interval: 24 * 60, duration: 90 },
  ],
  commitments: [
    Commitment { place: "Cottage", hours: Hours.daily(at(23), at(7)) },
    Commitment { place: "Mill", hours: Hours.weekdays(at(9), at(16, 30)) },
  ],
}

fn describe(town: Town, entry: Entry) -> Text {
  what = match entry.kind {
    :stay(place, activity) => "{town.places[place].name}, {activity}"
    :trip(from, to) => "{town.places[from].name} to {town.places[to].name}"
  }

  "day {entry.start / 1440} {clock_text(entry.start)}-{clock_text(entry.end)} {what}"
}

test "README.md's example gives the same diary as ever with seed 7" {
  town = example_town()
  var rng = random.new(7)
  person = each(ada, Character { ..ada, pace: 100 })
  entries = routines.grow(town, [person], 14, edit rng).diaries[0].entries
  lines = expected.utf8_lossy().lines().map(line => Text(line))
  for i, entry in entries { expect lines.get(i) == describe(town, entry) }
  expect entries.size == lines.size
}

test "the example is the same if it's grown for 1 day, and carried on for 1, 5 and 7" {
  town = example_town()
  var rng = random.new(7)
  whole = routines.grow(town, [ada], 14, edit rng)

  rng = random.new(7)
  var (run, first) = Run.start(town, [ada], 1, edit rng)
  var parts = [first] + List<routines.Routines>()
  is_given_again = each(false, true)
  for days in [1, 5, 7] {
    parts.push(
      if is_given_again {
        run.carry_on(days, edit rng, town, [ada])
      } else {
        run.carry_on(days, edit rng)
      }
    )
  }

  for day in 0..14 {
    expect parts.flat_map(part => part.diaries[0].day(day)) == whole.diaries[0].day(day)
  }

  for place, total in whole.occupancy {
    expect parts.sum(part => part.occupancy[place].minutes) == total.minutes
  }

  expect parts[1].diaries[0].entries[0]
    == Entry { start: 1440, end: 1440 + at(7), kind: :stay(0, :commitment(0)) }
}
