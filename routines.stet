// Grows daily itineraries for made-up people, who explore new places and increasingly return to
// their favorites, within opening hours and fixed commitments.
//
// A moment is a count of minutes since the midnight that begins day 0, which is a Monday.

pub module

import random
import ./src/change
import ./src/character
import ./src/diary
import ./src/hours
import ./src/occupancy
import ./src/repertoire
import ./src/rules
import ./src/run
import ./src/town
import ./src/traveler

pub type Day = hours.Day
pub type DayCount = traveler.DayCount
pub type Days = hours.Days
pub type Hours = hours.Hours
pub type Minutes = hours.Minutes
pub type TimeOfDay = hours.TimeOfDay
pub type Weekday = hours.Weekday

pub type Place = town.Place
pub type PlaceId = town.PlaceId
pub type Road = town.Road
pub type Town = town.Town
pub type TownError = town.TownError

pub type Character = character.Character
pub type CharacterError = character.CharacterError
pub type Commitment = character.Commitment
pub type Curiosity = repertoire.Curiosity
pub type Need = character.Need
pub type Pace = town.Pace
pub type Patience = character.Patience
pub type Problem = character.Problem

pub type Activity = diary.Activity
pub type Diary = diary.Diary
pub type Entry = diary.Entry
pub type Kind = diary.Kind
pub type Occupancy = occupancy.Occupancy
pub type Routines = run.Routines

pub type ChangeError = change.ChangeError
pub type Run = run.Run

// Grows a diary for each character, from minute 0 to the midnight that ends the last day.
//
// It takes one number from `rng` for each character, which seeds all of that character's choices.
// So adding days, or characters at the end, doesn't change what had already happened.
pub fn grow(town: Town, characters: [Character], days: DayCount, edit rng: random.Rng) -> Routines
    fails CharacterError uses nothing {
  claim if succeeds { result.diaries.size == characters.size }
  claim if succeeds {
    every i, person in characters {
      rules.follows_rules(town, person, result.diaries[i], 0, days * 1440)
    }
  }

  claim if succeeds { result.occupancy.size == town.places.size }
  claim if succeeds {
    every place, total in result.occupancy {
      occupancy.adds_up(total, result.diaries, place)
        and occupancy.is_peak(total.peak, result.diaries, place)
    }
  }

  claim if succeeds {
    every person in characters { rules.has_all_it_needs(town, person) }
  }

  claim if fails {
    any person in characters {
      rules.is_impossible(town, person, 0, character.from_the_first)
    }
  }

  claim terminates

  run.begin_all(town, characters, days, edit rng, keeps_travelers: false).1
}

// A time on the 24-hour clock, as in `at(9, 30)`. Midnight is `at(0)`.
pub fn at(hour: Int, minute: Int = 0) -> TimeOfDay {
  require 0 <= hour < 24, 0 <= minute < 60

  hour * 60 + minute
}

// Writes a moment's time of day, as in "09:30".
pub fn clock_text(minute: Int) -> Text { hours.clock_text(minute) }

expect clock_text(3 * 1440 + 570) == "09:30"
expect at(0) == 0 and at(9, 30) == 570 and at(23, 59) == 1439
