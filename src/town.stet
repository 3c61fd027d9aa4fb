// The places that characters can go, and how long it takes to get from each to each.

import ./hours { Hours, Minutes, Span, cover_all }

// A place with no purposes, such as a home or an office, is never chosen for an outing.
pub data Place { name: Text, purposes: List<Text> = [], open: List<Hours> = [Hours.daily(0, 0)] }

// A position in the town's list of places.
pub type PlaceId = Size

pub type TownError = duplicate_place(Text) | bad_travel_time(from: Text, to: Text, minutes: Int)

TownError is Shown {
  fn text(self) -> Text {
    match self {
      :duplicate_place(name) => "two places are named {name}"
      :bad_travel_time(from, to, minutes) =>
        "a trip from {from} to {to} can't take {minutes} minutes"
    }
  }
}

pub type Town {
  pub readonly places: List<Place>,
  ids: Map<Text, PlaceId>,
  ids_by_purpose: Map<Text, List<PlaceId>>,
  // There's a row for each origin, and a column for each destination.
  travel: List<List<u32>>,
}

// Calls `minutes_between` once for each ordered pair of different places, so a trip may take longer
// one way than the other. A trip has to take at least a minute, or no diary could show it.
pub fn Town.new(take places: List<Place>, minutes_between: fn(Place, Place) -> Int) -> Town
    fails TownError {
  ids = ids_by_name(places)
  var travel = List<List<u32>>()
  for from, origin in places {
    var row = List.filled(places.size, u32(0))
    for to, destination in places {
      if from == to { continue }
      row[to] = checked_travel(origin.name, destination.name, minutes_between(origin, destination))
    }

    travel.push(row)
  }

  Town { ids, ids_by_purpose: group_by_purpose(places), places, travel }
}

fn ids_by_name(places: [Place]) -> Map<Text, PlaceId> {
  var ids = Map<Text, PlaceId>()
  for id, place in places {
    if ids.has(place.name) { fail TownError.duplicate_place(place.name) }
    ids[place.name] = id
  }

  ids
}

fn group_by_purpose(places: [Place]) -> Map<Text, List<PlaceId>> {
  var groups = Map<Text, List<PlaceId>>()
  for id, place in places {
    for purpose in Set.of(place.purposes) { groups.get_or_insert(purpose, []).push(id) }
  }

  groups
}

fn checked_travel(from: Str, to: Str, minutes: Int) -> u32 {
  u32(Minutes.of(minutes) else fail TownError.bad_travel_time(from, to, minutes))
}

// Returns the place that has exactly this name.
pub fn Town.find(self, name: Str) -> PlaceId? { @ids.get(name) }

// Staying at a place takes no travel, and any trip takes at least a minute.
pub fn Town.minutes_between(self, from: PlaceId, to: PlaceId) -> Int { @travel[from][to] }

internal fn Town.serving(self, purpose: Str) -> [PlaceId] { @ids_by_purpose.get(purpose) else [] }

internal fn Town.is_open_for(self, place: PlaceId, span: Span) -> Bool {
  cover_all(@places[place].open, span)
}
