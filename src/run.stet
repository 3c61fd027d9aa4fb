// A town and its people, kept so that their lives can be carried on.

import random { Rng }
import ./character { Character, CharacterError }
import ./diary { Diary }
import ./hours { Period }
import ./occupancy { Occupancy, tally }
import ./town { Town }
import ./traveler { DayCount, Traveler, begin }

// There's a diary for each character and a total for each place, in the order that they were given.
pub data Routines { diaries: List<Diary>, occupancy: List<Occupancy> }

// It holds no diaries, so it doesn't get larger as the days go by.
pub type Run {
  pub readonly town: Town,
  pub readonly characters: List<Character>,
  // How many days have been lived, which is also the number of the next one.
  pub readonly days: DayCount,
  travelers: List<Traveler>,
}

// Returns what `grow` does, along with a run that can be carried on from there.
pub fn Run.start(
  take town: Town,
  take characters: List<Character>,
  days: DayCount,
  edit rng: Rng,
) -> (Run, Routines) fails CharacterError uses nothing {
  period = Period { first: 0, after: days }
  var travelers = List<Traveler>(), diaries = List<Diary>()
  for person in characters {
    (traveler, diary) = begin(town, person, period, random.new(rng.next())) catch problem {
      fail CharacterError { character: person.name, problem }
    }

    travelers.push(traveler)
    diaries.push(diary)
  }

  routines = Routines { occupancy: tally(town.places.size, diaries), diaries }
  (Run { town, characters, days, travelers }, routines)
}

// Lives this many more days, and returns the diaries and occupancy of just those. A refusal leaves
// the run as it was.
pub fn Run.carry_on(edit self, days: DayCount) -> Routines fails CharacterError uses nothing {
  period = Period { first: @days, after: @days + days }
  var travelers = copy @travelers, diaries = List<Diary>()
  for i, person in @characters {
    diary = travelers[i].carry_on(@town, person, period) catch problem {
      fail CharacterError { character: person.name, problem }
    }

    diaries.push(diary)
  }

  @days = period.after
  @travelers = travelers
  Routines { occupancy: tally(@town.places.size, diaries), diaries }
}
