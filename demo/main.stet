// Twelve weeks in a small harbor town. It prints one of Ada's days, a chart of her first and last
// weeks, and how busy each place was.

import random
import routines { Character, Commitment, Diary, Entry, Hours, Need, Place, Road, Routines, Town }
import routines { at, clock_text }

const days = 84

fn harbor() -> Town {
  evenings = Hours.daily(at(17), at(23))
  places = [
    Place { name: "Terrace" },
    Place { name: "Loft" },
    Place { name: "Works" },
    Place { name: "Bakery", purposes: ["food"], open: [Hours.daily(at(7), at(14))] },
    Place { name: "Canteen", purposes: ["food"], open: [Hours.weekdays(at(11), at(15))] },
    Place { name: "Diner", purposes: ["food"], open: [Hours.daily(at(7), at(22))] },
    Place { name: "Fish stall", purposes: ["food"], open: [Hours.daily(at(11), at(20))] },
    Place { name: "Noodle bar", purposes: ["food"], open: [Hours.daily(at(11), at(2))] },
    Place { name: "Anchor", purposes: ["food", "company"], open: [evenings] },
    Place { name: "Jazz cellar", purposes: ["company"], open: [Hours.daily(at(19), at(2))] },
    Place { name: "Rowing club", purposes: ["company"], open: [evenings] },
    Place { name: "Market", purposes: ["company"], open: [Hours.weekends(at(9), at(15))] },
    Place { name: "Green", purposes: ["air"], open: [Hours.daily(at(6), at(21))] },
    Place { name: "Pier", purposes: ["air"] },
  ]

  // The high street has everything in this order, and a ferry joins its ends.
  street = [
    "Terrace", "Bakery", "Green", "Anchor", "Diner", "Market", "Noodle bar", "Works", "Canteen",
    "Fish stall", "Jazz cellar", "Loft", "Rowing club", "Pier",
  ]

  var roads: List<Road> = [Road { from: "Pier", to: "Terrace", minutes: 12 }]
  for i in 1..street.size {
    roads.push(Road { from: street[i - 1], to: street[i], minutes: 4 })
  }

  Town.with_roads(places, roads)
}

fn resident(name: Str, home: Str, take commitments: List<Commitment>) -> Character {
  needs = [
    Need { purpose: "food", interval: 5 * 60, duration: 30 },
    Need { purpose: "company", interval: 36 * 60, duration: 120 },
    Need { purpose: "air", interval: 30 * 60, duration: 60 },
  ]

  Character { name, home, needs, commitments }
}

fn day_worker(name: Str, home: Str) -> Character {
  resident(name, home, [
    Commitment { place: home, hours: Hours.daily(at(23), at(7)) },
    Commitment { place: "Works", hours: Hours.weekdays(at(9), at(12, 30)) },
    Commitment { place: "Works", hours: Hours.weekdays(at(13, 30), at(17)) },
  ])
}

fn bartender(name: Str, home: Str) -> Character {
  resident(name, home, [
    Commitment { place: home, hours: Hours.daily(at(3), at(11)) },
    Commitment { place: "Jazz cellar", hours: Hours.daily(at(18, 30), at(2)), meets: ["company"] },
  ])
}

fn describe(town: Town, person: Character, entry: Entry) -> Text {
  match entry.kind {
    :trip(_, to) => "  on the way to {town.places[to].name}"
    :stay(place, :at_home) => "{town.places[place].name}, at home"
    :stay(place, :waiting) => "{town.places[place].name}, waiting"
    :stay(place, :staying_on) => "{town.places[place].name}, staying on"
    :stay(place, :finishing) => "{town.places[place].name}, finishing"
    :stay(place, :commitment(_)) => "{town.places[place].name}, for a commitment"
    :stay(place, :outing(need)) => "{town.places[place].name}, for {person.needs[need].purpose}"
  }
}

fn symbol(town: Town, entry: Entry) -> Str {
  match entry.kind {
    :trip(_, _) => ">"
    :stay(_, :at_home | :waiting | :staying_on | :finishing) => "."
    :stay(_, :commitment(_)) => "="
    :stay(place, :outing(_)) => town.places[place].name.first_bytes(1)
  }
}

// There's a row for each day, and a column for every 20 minutes.
fn print_week(town: Town, diary: Diary, week: Int) {
  ruler = List.filled_by(8, i => clock_text(at(i * 3))).join("    ")
  Console.print("\n{"Week {week + 1}".pad_end(9)}{ruler}")
  for i, weekday in routines.Weekday.all {
    var row = weekday.name.first_bytes(3).pad_end(9)
    for minute in 10..1440 by 20 {
      entry = diary.at((week * 7 + i) * 1440 + minute) else panic("the diary covers this week")
      row.add(symbol(town, entry))
    }

    Console.print(row)
  }
}

fn print_occupancy(town: Town, grown: Routines) {
  Console.print("\nPlace        visits  hours  most at once")
  for id, total in grown.occupancy {
    counts = [total.visits, total.minutes / 60, total.peak].map(count => "{count}".pad_start(7))
    Console.print(town.places[id].name.pad_end(12) + counts.join(""))
  }
}

fn main() {
  town = harbor()
  people = [
    day_worker("Ada", "Terrace"),
    day_worker("Bo", "Terrace"),
    day_worker("Cy", "Loft"),
    bartender("Dee", "Loft"),
  ]

  var rng = random.new(7)
  grown = routines.grow(town, people, days, edit rng)

  Console.print("Ada's first Tuesday")
  for entry in grown.diaries[0].day(1) {
    Console.print("{clock_text(entry.start)}  {describe(town, people[0], entry)}")
  }

  Console.print(
    "\nA letter is the initial of an outing's place, = is a commitment and > is a trip."
  )
  print_week(town, grown.diaries[0], 0)
  print_week(town, grown.diaries[0], days / 7 - 1)
  print_occupancy(town, grown)
}
