// Builds the small towns and characters that tests of single cases use, and reads their diaries.

import random
import routines { Character, Commitment, Diary, Hours, Kind, Need, Place, PlaceId, Routines, Run }
import routines { Town, grow }

// These are the first two places of a village.
pub const home = 0
pub const mill = 1

// The two ends of a trip, and the minutes that it takes either way.
pub type Trip = (Str, Str, Int)

// Any trip that isn't listed takes `minutes`.
pub fn town_of(places: [Place], trips: [Trip] = [], minutes: Int = 50) -> Town {
  Town.new(copy places, (from, to) => {
    ends = [from.name[..], to.name[..]]
    trips.first_where(trip => ends.has(trip.0) and ends.has(trip.1))?.2 else minutes
  })
}

// A home, a mill and then these places. Any trip that isn't listed takes `minutes`.
pub fn village(others: [Place] = [], trips: [Trip] = [], minutes: Int = 10) -> Town {
  town_of(named(["Home", "Mill"]) + others, trips, minutes)
}

// A home and then these cafes, each of which is so many minutes from it.
pub fn cafe_town(cafes: [(Str, Int)], open: Hours = Hours.daily(0, 0)) -> Town {
  places = named(["Home"]) + cafes.map(((name, _)) => venue(name, "food", open))
  town_of(places, cafes.map(((name, minutes)) => ("Home", name, minutes)))
}

pub fn named(names: [Str]) -> List<Place> { names.map(name => Place { name }) }

pub fn venue(name: Str, purpose: Str, open: Hours = Hours.daily(0, 0)) -> Place {
  Place { name, purposes: [purpose], open: [open] }
}

pub fn shift(hours: Hours) -> Commitment { Commitment { place: "Mill", hours } }

pub fn food(interval: Int, duration: Int = 30) -> Need {
  Need { purpose: "food", interval, duration }
}

pub fn ada(take commitments: List<Commitment> = [], take needs: List<Need> = []) -> Character {
  Character { name: "Ada", home: "Home", commitments, needs }
}

pub fn routines_of(town: Town, people: [Character], days: Int = 1, seed: Int = 1) -> Routines {
  var rng = random.new(seed)
  grow(town, people, days, edit rng)
}

pub fn diary_of(town: Town, person: Character, days: Int = 1, seed: Int = 1) -> Diary {
  routines_of(town, [person], days, seed).diaries[0]
}

// The diaries of so many people who have the same plans.
pub fn crowd(town: Town, person: Character, size: Size, days: Int = 1) -> List<Diary> {
  routines_of(town, List.filled(size, person), days).diaries
}

// A run that has lived these days, and is ready to be carried on.
pub fn run_of(town: Town, people: [Character], days: Int = 1) -> Run {
  var rng = random.new(1)
  Run.start(town, copy people, days, edit rng).0
}

// Each entry's start, in minutes since that day began, and its kind.
pub fn outline(diary: Diary, day: Int = 0) -> List<(Int, Kind)> {
  diary.entries.map(entry => (entry.start - day * 1440, entry.kind))
}

// The place of each outing, in order.
pub fn places_visited(diary: Diary) -> List<PlaceId> {
  diary.entries.filter_map(entry => {
    :stay(place, :outing(_)) = entry.kind else return none
    some(place)
  })
}
