// A year of 1,000 commuters. With the argument `unbroken` it's grown at once. Otherwise it's
// carried on a day at a time, and this prints the microseconds that each day took. The last line is
// the minutes that were spent at each place.

import random
import routines { Run }
import ./commuters { commuter, make_town }

fn main() {
  var rng = random.new(1)
  town = make_town(edit rng)
  people = List.filled_by(1000, i => commuter("{i}", edit rng))
  if Env.args().has("unbroken") {
    year = routines.grow(town, people, 365, edit rng)
    return Console.print("{year.occupancy.map(total => total.minutes)}")
  }

  var (run, first) = Run.start(town, people, 1, edit rng)
  var minutes = first.occupancy.map(total => total.minutes)
  for day in 1..365 {
    began = Clock.monotonic()
    grown = run.carry_on(1, edit rng)
    Console.print("{day} {(Clock.monotonic() - began).micros()}")
    for place, total in grown.occupancy { minutes[place] += total.minutes }
  }

  Console.print("{minutes}")
}
