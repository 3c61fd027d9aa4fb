// Makes up small, awkward worlds: hours that overlap or pass midnight, trips that are quicker by a
// detour, homes that serve a purpose, and commitments that often clash.

import random { Rng }
import routines { Character, Commitment, Hours, Need, Pace, Place, Town, Weekday }

const purposes: List<Text> = ["food", "company", "air"]

// The travel times are kept apart from the town, so that a test needn't trust its copy.
pub data World { town: Town, travel: List<List<Int>>, characters: List<Character> }

// The fewest whole minutes that are at least this percentage of the town's time.
pub fn World.trip(self, pace: Int, from: Int, to: Int) -> Int {
  hundredths = @travel[from][to] * pace
  hundredths / 100 + if hundredths % 100 == 0 { 0 } else { 1 }
}

pub fn make_world(edit rng: Rng) -> World {
  count = rng.between(2, 7)
  world = make_empty_world(count, edit rng)
  World { ..world, characters: List.filled_by(4, _ => make_character(count, edit rng)) }
}

pub fn make_empty_world(count: Int, edit rng: Rng) -> World {
  places = List.filled_by(count, id => make_place(id, edit rng))
  travel = List.filled_by(count, from => {
    List.filled_by(count, to => if from == to { 0 } else { make_minutes(edit rng) })
  })

  town = Town.new(places, (from, to) => travel[id_of(from.name)][id_of(to.name)]) catch e {
    panic("{e}")
  }

  World { town, travel, characters: [] }
}

// Returns the world with a new town, a new cast, both or neither. A newcomer may take the name of
// someone who left earlier.
pub fn change_world(world: World, edit rng: Rng) -> World {
  count = world.town.places.size
  var changed = if rng.chance(0.5) {
    make_empty_world(count + rng.below(2), edit rng)
  } else {
    copy world
  }

  changed.characters = copy world.characters
  if rng.chance(0.4) { return changed }

  changed.characters = []
  for name in rng.sample(["Ada", "Bo", "Cy", "Di", "Ed"], 4) {
    other = Character { ..make_character(changed.town.places.size, edit rng), name }
    known = world.characters.first_where(person => person.name == name)
    changed.characters.push(
      if known is some(person) { blend(person, other, edit rng) } else { other }
    )
  }

  changed
}

// Needs may be reordered, repeated, dropped or new.
fn blend(person: Character, other: Character, edit rng: Rng) -> Character {
  var mixed = copy person
  if rng.chance(0.3) { mixed.home = other.home }
  if rng.chance(0.5) {
    mixed.needs = rng.sample(person.needs + person.needs + other.needs, 3)
  }

  if rng.chance(0.5) {
    mixed.commitments = rng.sample(person.commitments + other.commitments, 3)
  }

  if rng.chance(0.3) { mixed.curiosity = other.curiosity }
  if rng.chance(0.3) { mixed.patience = other.patience }
  if rng.chance(0.3) { mixed.pace = other.pace }
  mixed
}

// A place's name is its position.
pub fn id_of(name: Str) -> Int { name.to_int() else panic("a place's name is a number") }

// Which minutes of the first `day_count` days these hours cover, leaving out any stretch that
// begins before `bound_from`.
pub fn calendar(hours: Hours, day_count: Int, bound_from: Int = -1440) -> List<Bool> {
  var covered = List.filled(day_count * 1440, false)
  for day in -1..day_count {
    begins = match hours.days {
      :weekly(weekdays) => weekdays.has(Weekday.all[(day + 7) % 7])
      :once(date) => date == day
    }

    if not begins or day * 1440 + hours.from < bound_from { continue }
    for minute in day * 1440 + hours.from..day * 1440 + hours.from + 1440 {
      if 0 <= minute < covered.size { covered[minute] = true }
      if (minute + 1441) % 1440 == hours.until { break }
    }
  }

  covered
}

// The first place has every purpose, so that no need is refused.
fn make_place(id: Int, edit rng: Rng) -> Place {
  served = if id == 0 { purposes.size } else { rng.below(3) }
  open = List.filled_by(rng.below(4), _ => make_hours(rng.between(1, 48) * 30, edit rng))
  Place { name: "{id}", purposes: rng.sample(purposes, served), open }
}

// Round numbers make ties likely, and the others land a minute to either side of them.
fn make_minutes(edit rng: Rng) -> Int {
  choices = [1, 10, 10, 20, 29, 30, 30, 31, 60, 200]
  choices[rng.below(choices.size)]
}

// Half have the usual pace. Of the others, some keep the round numbers, and some just miss them.
pub fn make_pace(edit rng: Rng) -> Pace {
  choices = [10, 50, 99, 101, 150, 200, 1000, rng.between(10, 1000)]
  if rng.chance(0.5) { 100 } else { choices[rng.below(choices.size)] }
}

fn make_hours(length: Int, edit rng: Rng) -> Hours {
  from = rng.below(48) * 30
  until = (from + length) % 1440
  if rng.chance(0.25) { return Hours.once(rng.below(4), from, until) }
  Hours.weekly(rng.sample(Weekday.all, rng.below(8)), from, until)
}

fn make_character(place_count: Int, edit rng: Rng) -> Character {
  // Two needs may have one purpose.
  needs = rng.sample(purposes + purposes, rng.below(4)).map(purpose => {
    Need { purpose, interval: rng.between(1, 900), duration: make_minutes(edit rng) }
  })

  commitments = List.filled_by(rng.below(5), _ => {
    hours = make_hours(rng.between(1, 12) * 30, edit rng)
    Commitment { place: "{rng.below(place_count)}", hours, meets: rng.sample(purposes, 1) }
  })

  home = "{rng.below(place_count)}"
  patiences = [0, 1, 29, 30, 30, 60, 120, 240, 600, 1440]
  patience = patiences[rng.below(patiences.size)]
  pace = make_pace(edit rng)
  Character { name: "Ada", home, needs, commitments, curiosity: rng.below(5), patience, pace }
}
