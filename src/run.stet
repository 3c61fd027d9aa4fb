// A town and its people, kept so that their lives can be carried on.

import random { Rng }
import ./change { ChangeError, refuse_moved_places }
import ./character { Character, CharacterError, Problem }
import ./diary { Diary }
import ./hours { Period }
import ./occupancy { Occupancy, tally }
import ./town { Town }
import ./traveler { DayCount, Traveler, begin }

// There's a diary for each character and a total for each place, in the order that they were given.
pub data Routines { diaries: List<Diary>, occupancy: List<Occupancy> }

// It holds no diaries, so it doesn't get larger as the days go by.
pub type Run {
  pub readonly town: Town,
  pub readonly characters: List<Character>,
  // How many days have been lived, which is also the number of the next one.
  pub readonly days: DayCount,
  travelers: List<Traveler>,
}

// Returns what `grow` does, along with a run that can be carried on from there.
pub fn Run.start(
  take town: Town,
  take characters: List<Character>,
  days: DayCount,
  edit rng: Rng,
) -> (Run, Routines) fails CharacterError uses nothing {
  period = Period { first: 0, after: days }
  var travelers = List<Traveler>(), diaries = List<Diary>()
  for person in characters {
    (traveler, diary) = begin(town, person, period, random.new(rng.next())) catch problem {
      fail CharacterError { character: person.name, problem }
    }

    travelers.push(traveler)
    diaries.push(diary)
  }

  routines = Routines { occupancy: tally(town.places.size, diaries), diaries }
  (Run { town, characters, days, travelers }, routines)
}

// Lives this many more days, and returns the diaries and occupancy of just those. A new town comes
// in at the midnight that they begin with. A refusal leaves the run as it was.
pub fn Run.carry_on(edit self, days: DayCount, take town: Town? = none) -> Routines
    fails CharacterError | ChangeError uses nothing {
  period = Period { first: @days, after: @days + days }
  new_town = town else @town
  is_change = town is not none and new_town != @town
  if is_change { refuse_moved_places(@town, new_town) }

  var travelers = copy @travelers, diaries = List<Diary>()
  for i, person in @characters {
    if is_change { travelers[i].adapt(period.start()) }
    diary = travelers[i].carry_on(new_town, person, period) catch Problem(problem) {
      fail CharacterError { character: person.name, problem }
    }

    diaries.push(diary)
  }

  if take town is some(given) { @town = given }
  @days = period.after
  @travelers = travelers
  Routines { occupancy: tally(@town.places.size, diaries), diaries }
}
