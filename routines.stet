// Grows daily itineraries for made-up people, who explore new places and increasingly return to
// their favorites, within opening hours and fixed commitments.
//
// A moment is a count of minutes since the midnight that begins day 0, which is a Monday.

pub module

import ./src/diary
import ./src/hours
import ./src/town

pub type Day = hours.Day
pub type Days = hours.Days
pub type Hours = hours.Hours
pub type Minutes = hours.Minutes
pub type TimeOfDay = hours.TimeOfDay
pub type Weekday = hours.Weekday

pub type Place = town.Place
pub type PlaceId = town.PlaceId
pub type Town = town.Town
pub type TownError = town.TownError

pub type Activity = diary.Activity
pub type Diary = diary.Diary
pub type Entry = diary.Entry
pub type Kind = diary.Kind

// A time on the 24-hour clock, as in `at(9, 30)`. Midnight is `at(0)`.
pub fn at(hour: Int, minute: Int = 0) -> TimeOfDay {
  require 0 <= hour < 24, 0 <= minute < 60

  hour * 60 + minute
}

expect at(0) == 0 and at(9, 30) == 570 and at(23, 59) == 1439
