// Commuters in a town whose daily hours are written in various ways. The arguments are the way, the
// number of people, the number of days, and how many of those each call covers. This prints a
// checksum of the diaries, and the microseconds that they took.

import random { Rng }
import routines { Diary, Hours, Place, Run, Town }
import ./commuters { commuter, make_town }

type Way = weekly | dated | century | pieces | mixed

// Returns the same opening minutes, for at least this many days.
fn written(daily: Hours, way: Way, days: Int) -> List<Hours> {
  dates = List.filled_by(if way is :century { 36_525 } else { days + 2 }, day => day)
  (from, until) = (daily.from, daily.until)
  match way {
    :weekly => [daily]
    :dated | :century => dates.map(day => Hours.once(day, from, until))
    // Each day is many stretches of a quarter of an hour, which overlap.
    :pieces => dates.flat_map(day => {
      List.filled_by((until - from - 10) / 5, i => Hours.once(day, from + 5 * i, from + 5 * i + 15))
    })
    :mixed => dates.filter(day => day % 7 >= 4).map(day => Hours.once(day, from, until))
      + [Hours.weekdays(from, until)]
  }
}

fn rewritten(town: Town, way: Way, days: Int) -> Town {
  var rng = random.new(2)
  places = town.places.map(place => {
    var open = written(place.open[0], way, days)
    rng.shuffle(edit open)
    Place { ..place, open }
  })

  ids = Map.of_pairs(List.filled_by(places.size, id => (places[id].name, id)))
  Town.new(places, (from, to) => town.minutes_between(ids[from.name], ids[to.name]))
}

fn add_to(edit checksum: Int, diaries: [Diary]) {
  for diary in diaries {
    for entry in diary.entries {
      place = match entry.kind {
        :stay(place, _) | :trip(_, place) => place
      }

      checksum = checksum *% 31 +% (entry.end * 100 + place)
    }
  }
}

fn main() {
  args = Env.args()
  way = Way.from_name(args[0].utf8_lossy()) else panic("no such way")
  [count, days, stride] = args[1..].filter_map(arg => arg.to_int()) else panic("give three numbers")

  var rng = random.new(1)
  town = rewritten(make_town(edit rng), way, days)
  people = List.filled_by(count, i => commuter("{i}", edit rng))

  began = Clock.monotonic()
  var (run, first) = Run.start(town, people, stride, edit rng)
  var checksum = 0
  add_to(edit checksum, first.diaries)
  while run.days < days {
    add_to(edit checksum, run.carry_on(stride, edit rng).diaries)
  }

  Console.print("{checksum} {(Clock.monotonic() - began).micros()}")
}
