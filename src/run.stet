// A town and its people, kept so that their lives can be carried on.

import random { Rng }
import ./change { ChangeError, match_by_name, refuse_moved_places }
import ./character { Character, CharacterError, Problem }
import ./diary { Diary }
import ./hours { Period }
import ./occupancy { Occupancy, tally }
import ./town { Town }
import ./traveler { DayCount, Traveler, begin }

// There's a diary for each character and a total for each place, in the order that they were given.
pub data Routines { diaries: List<Diary>, occupancy: List<Occupancy> }

// It holds no diaries, so it doesn't get larger as the days go by.
pub type Run {
  pub readonly town: Town,
  pub readonly characters: List<Character>,
  // How many days have been lived, which is also the number of the next one.
  pub readonly days: DayCount,
  travelers: List<Traveler>,
}

// Returns what `grow` does, along with a run that can be carried on from there.
pub fn Run.start(
  take town: Town,
  take characters: List<Character>,
  days: DayCount,
  edit rng: Rng,
) -> (Run, Routines) fails CharacterError uses nothing {
  period = Period { first: 0, after: days }
  var travelers = List<Traveler>(), diaries = List<Diary>()
  for person in characters {
    (traveler, diary) = begin(town, person, period, random.new(rng.next())) catch problem {
      fail CharacterError { character: person.name, problem }
    }

    travelers.push(traveler)
    diaries.push(diary)
  }

  routines = Routines { occupancy: tally(town.places.size, diaries), diaries }
  (Run { town, characters, days, travelers }, routines)
}

// Lives this many more days, and returns the diaries and occupancy of just those.
//
// A new town or cast comes in at the midnight that they begin with. Characters are matched by name,
// and each newcomer takes one number from `rng`. A refusal leaves the run and `rng` as they were.
pub fn Run.carry_on(
  edit self,
  days: DayCount,
  edit rng: Rng,
  take town: Town? = none,
  take characters: List<Character>? = none,
) -> Routines fails CharacterError | ChangeError uses nothing {
  period = Period { first: @days, after: @days + days }
  new_town = town else @town
  cast = characters else @characters
  is_change =
    (town is not none and new_town != @town) or (characters is not none and cast != @characters)
  if is_change { refuse_moved_places(@town, new_town) }
  origins = if is_change {
    match_by_name(@characters, cast)
  } else {
    List<Size?>.filled_by(cast.size, i => i)
  }

  var seeds = copy rng, travelers = List<Traveler>(), diaries = List<Diary>()
  for i, person in cast {
    (traveler, diary) = match origins[i] {
      some(origin) => @resume(origin, new_town, person, period, is_change)
      none => begin(new_town, person, period, random.new(seeds.next()))
    } catch Problem(problem) {
      fail CharacterError { character: person.name, problem }
    }

    travelers.push(traveler)
    diaries.push(diary)
  }

  if take town is some(given) { @town = given }
  if take characters is some(given) { @characters = given }
  @days = period.after
  @travelers = travelers
  rng = seeds
  Routines { occupancy: tally(@town.places.size, diaries), diaries }
}

// Carries on a copy of the traveler at this position, since a later one may yet be refused.
fn Run.resume(
  self,
  origin: Size,
  town: Town,
  person: Character,
  period: Period,
  is_change: Bool,
) -> (Traveler, Diary) {
  var traveler = copy @travelers[origin]
  if is_change { traveler.adapt(@characters[origin], person, period.start()) }
  diary = traveler.carry_on(town, person, period)
  (traveler, diary)
}
