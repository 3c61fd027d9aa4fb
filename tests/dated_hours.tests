// Opening hours that are written by date.

import random { Rng }
import routines { Character, Diary, Hours, Place, Run, Town }
import ./plans { without_clashes }
import ./worlds { calendar, id_of, make_world }

const days = 4

// Returns dated stretches that have just these minutes. They overlap, touch and pass midnight.
fn in_pieces(open: [Bool], edit rng: Rng) -> List<Hours> {
  var pieces = List<Hours>(), from = 0
  while from < open.size {
    most = open[from..].first_items(rng.between(1, 1440))
    length = most.find(false) else most.size
    if length > 0 {
      pieces.push(Hours.once(from / 1440, from % 1440, (from + length) % 1440))
    }

    from += if length > 0 and rng.chance(0.5) { rng.between(1, length) } else { max(length, 1) }
  }

  pieces
}

// Each of a place's hours is kept, or given by date, or both. No outing looks a week ahead.
fn rewritten(place: Place, edit rng: Rng) -> Place {
  var open = List<Hours>()
  for hours in place.open {
    way = rng.below(4)
    if way <= 1 { open.push(hours) }
    if way >= 1 { open.append(in_pieces(calendar(hours, days + 7), edit rng)) }
  }

  rng.shuffle(edit open)
  Place { ..place, open }
}

fn diaries_in(town: Town, people: [Character]) -> List<Diary> {
  var rng = random.new(1)
  var (run, first) = Run.start(town, copy people, 1, edit rng)
  first.diaries + run.carry_on(days - 1, edit rng).diaries
}

test "the same opening minutes give the same diaries, however they're written" {
  set_time_limit(120s)
  var rng = random.new(each(0..300))
  world = without_clashes(make_world(edit rng), days)
  places = world.town.places.map(place => rewritten(place, edit rng))
  town = Town.new(places, (from, to) => world.travel[id_of(from.name)][id_of(to.name)])
  expect diaries_in(town, world.characters) == diaries_in(world.town, world.characters)
}
