// The places that characters can go, and how long it takes to get from each to each.
//
// A trip has two times: `minutes_between` is the town's own, and `paced_minutes` is a character's.
// Each has a twin that begins with `spec_`, which is only for claims and shares no code with it.

part proofs/town

import graph { Network }

import ./hours { Hours, Minutes, Span, Wait }
import ./timetable { Timetable }

// A place with no purposes, such as a home or an office, is never chosen for an outing.
pub data Place { name: Text, purposes: List<Text> = [], open: List<Hours> = [Hours.daily(0, 0)] }

// A direct way between two places, which are given by name.
pub data Road { from: Text, to: Text, minutes: Minutes, is_one_way: Bool = false }

// A position in the town's list of places.
pub type PlaceId = Size

// How long someone's trips take, as a percentage of the town's times. So a higher pace is slower.
pub type Pace = Int where 10 <= it <= 1000

// All that says how long someone's trips take.
pub data TripTimes { town: read Town, pace: Pace }

pub type TownError =
  | duplicate_place(Text)
  | bad_travel_time(from: Text, to: Text, minutes: Int)
  | road_to_nowhere(Text)
  | no_route(from: Text, to: Text)

TownError is Shown {
  fn text(self) -> Text {
    match self {
      :duplicate_place(name) => "two places are named {name}"
      :road_to_nowhere(name) => "a road leads to {name}, and the town has no such place"
      :no_route(from, to) => "no roads lead from {from} to {to}"
      :bad_travel_time(from, to, minutes) =>
        "a trip from {from} to {to} can't take {minutes} minutes"
    }
  }
}

pub type Town {
  pub readonly places: List<Place>,
  ids: Map<Text, PlaceId>,
  ids_by_purpose: Map<Text, List<PlaceId>>,
  timetables: List<Timetable>,
  // There's a row for each origin, and a column for each destination.
  travel: List<List<u32>>,
}
  claim every name, id in @ids { @is_named(id, name) }
  claim every id, place in @places { @ids.get(place.name) == id }
  claim every purpose, group in @ids_by_purpose {
    every id in group { @serves(id, purpose) }
  }
  claim every id, place in @places { is_grouped(@ids_by_purpose, id, place.purposes) }
  claim @timetables.size == @places.size
  claim every id, place in @places { @timetables[id].is_for(place.open) }
  claim @travel.size == @places.size
  claim every from, row in @travel { is_travel_row(row, from, @places.size) }

spec fn are_ids_of(ids: Map<Text, PlaceId>, places: [Place]) -> Bool {
  (every name, id in ids { id < places.size and places[id].name == name })
    and every id, place in places { ids.get(place.name) == id }
}

spec fn is_grouped(groups: Map<Text, List<PlaceId>>, id: Int, purposes: [Text]) -> Bool {
  every purpose in purposes { groups.get(purpose) is some(group) and group.has(id) }
}

spec fn is_travel_row(row: [u32], from: Int, place_count: Int) -> Bool {
  row.size == place_count and every to, minutes in row { (minutes == 0) == (to == from) }
}

// Calls `minutes_between` once for each ordered pair of different places, so a trip may take longer
// one way than the other. A trip has to take at least a minute, or no diary could show it.
pub fn Town.new(take places: List<Place>, minutes_between: fn(Place, Place) -> Int) -> Town
    fails TownError {
  claim succeeds
    == (has_distinct_names(old places) and every from, origin in old places {
      every to, destination in old places {
        to == from or 1 <= minutes_between(origin, destination) < 1 << 32
      }
    })

  claim if succeeds { result.places == old places }
  claim if succeeds {
    every from, origin in result.places {
      every to, destination in result.places {
        to == from or result.spec_minutes_between(from, to) == minutes_between(origin, destination)
      }
    }
  }

  ids = ids_by_name(places)
  var travel = List<List<u32>>()
  for from, origin in places {
    invariant every done, row in travel {
      row.size == places.size and every to, minutes in row {
        to == done or minutes == minutes_between(places[done], places[to])
      }
    }

    travel.push(travel_from(from, places, to => minutes_between(origin, places[to])))
  }

  assemble(places, ids, travel)
}

// Makes a town in which every trip takes the quickest route along these roads.
pub fn Town.with_roads(take places: List<Place>, roads: [Road]) -> Town fails TownError {
  claim if succeeds { result.places == old places }
  claim if succeeds {
    every from in 0..result.places.size {
      is_quickest(result.places, roads, from, result.spec_minutes_from(from))
    }
  }

  ids = ids_by_name(places)
  lanes = lanes_of(places, ids, roads)
  network =
    Network.from_edges(places.size, lanes.ends) else panic("a town has over 2^30 places or roads")
  var travel = List<List<u32>>()
  for from in 0..places.size {
    invariant travel.size == from

    row = quickest_from(from, places, network, lanes)
    proof lanes_are_enough(places, roads, lanes, from, row)
    travel.push(row)
  }

  assemble(places, ids, travel)
}

// Makes a town from its checked names and travel times, and adds what it looks places up by.
fn assemble(
  take places: List<Place>,
  take ids: Map<Text, PlaceId>,
  take travel: List<List<u32>>,
) -> Town {
  proved require are_ids_of(ids, places) and travel.size == places.size
  proved require every from, row in travel { is_travel_row(row, from, places.size) }
  claim result.places == old places and result.travel == old travel

  timetables = places.map(place => Timetable.new(place.open))
  Town { ids, ids_by_purpose: group_by_purpose(places), timetables, places, travel }
}

// Each way that a road can be taken, as the places that it joins and its time.
data Lanes { ends: List<(Int, Int)> = [], minutes: List<u32> = [] }

fn lanes_of(places: [Place], ids: Map<Text, PlaceId>, roads: [Road]) -> Lanes {
  proved require are_ids_of(ids, places)
  claim if succeeds { are_lanes_of(result, places, roads) }

  var lanes = Lanes {}
  for done, road in roads {
    invariant are_lanes_of(lanes, places, roads[..done])

    from = ids.get(road.from) else fail TownError.road_to_nowhere(road.from)
    to = ids.get(road.to) else fail TownError.road_to_nowhere(road.to)
    lanes.ends.push((from, to))
    if not road.is_one_way { lanes.ends.push((to, from)) }
    lanes.minutes.grow_to(lanes.ends.size, u32(road.minutes))
  }

  lanes
}

fn quickest_from(from: PlaceId, places: [Place], network: Network, lanes: Lanes) -> List<u32> {
  require from < network.graph.node_count
  proved require Network.from_edges(places.size, lanes.ends) == network
  claim if succeeds { is_travel_row(result, from, places.size) }
  claim if succeeds { is_quickest_by_lanes(lanes, from, result) }

  paths = network.shortest_paths([from], lanes.minutes)
  travel_from(from, places, to => {
    paths.cost(to) else fail TownError.no_route(places[from].name, places[to].name)
  })
}

fn ids_by_name(places: [Place]) -> Map<Text, PlaceId> {
  claim succeeds == has_distinct_names(places)
  claim if succeeds { are_ids_of(result, places) }

  var ids = Map<Text, PlaceId>()
  for id, place in places {
    invariant every name, earlier in ids { earlier < id and places[earlier].name == name }

    if ids.has(place.name) { fail TownError.duplicate_place(place.name) }
    ids[place.name] = id
  }

  ids
}

fn group_by_purpose(places: [Place]) -> Map<Text, List<PlaceId>> {
  claim every purpose, group in result {
    every id in group { id < places.size and places[id].purposes.has(purpose) }
  }

  claim every id, place in places { is_grouped(result, id, place.purposes) }

  var groups = Map<Text, List<PlaceId>>()
  for id, place in places {
    invariant every earlier in 0..id { is_grouped(groups, earlier, places[earlier].purposes) }

    purposes = Set.of(place.purposes)
    for purpose in purposes {
      invariant every earlier in 0..id { is_grouped(groups, earlier, places[earlier].purposes) }
      invariant every each in place.purposes {
        _rest.has(each) or (groups.get(each) is some(group) and group.has(id))
      }

      groups.get_or_insert(purpose, []).push(id)
    }
  }

  groups
}

// Makes one row of a town's travel times.
fn travel_from(
  from: PlaceId,
  places: [Place],
  minutes_to: fn(PlaceId) -> Int fails TownError,
) -> List<u32> {
  claim if succeeds { is_travel_row(result, from, places.size) }

  var row = List.filled(places.size, u32(0))
  for to, destination in places {
    if to == from { continue }
    minutes = minutes_to(to)
    if Minutes.of(minutes) is none {
      fail TownError.bad_travel_time(places[from].name, destination.name, minutes)
    }

    row[to] = u32(minutes)
  }

  row
}

// Returns the place that has exactly this name.
pub fn Town.find(self, name: Str) -> PlaceId? {
  claim if result is some(id) { @is_named(id, name) }
  claim every id, place in @places {
    if place.name == name { result == id }
  }

  @ids.get(name)
}

// Staying at a place takes no travel, and any trip takes at least a minute.
pub fn Town.minutes_between(self, from: PlaceId, to: PlaceId) -> Int {
  claim result == @spec_minutes_between(from, to)

  @travel[from][to]
}

// Returns the minutes that a trip takes at this pace. The town keeps no table for each pace, since
// a cast may have hundreds of them.
internal fn Town.paced_minutes(self, pace: Pace, from: PlaceId, to: PlaceId) -> Int {
  claim result == @spec_paced_minutes(pace, from, to)

  // Most characters have the usual pace, and scaling it would cost them over a tenth more time.
  minutes = @minutes_between(from, to)
  if pace == 100 { minutes } else { (minutes * pace).ceil_div(100) }
}

internal fn Town.serving(self, purpose: Str) -> [PlaceId] {
  claim every id in result { @serves(id, purpose) }
  claim every id in 0..@places.size {
    if @serves(id, purpose) { result.has(id) }
  }

  @ids_by_purpose.get(purpose) else []
}

internal fn Town.is_open_for(self, place: PlaceId, span: Span) -> Bool {
  claim result == every minute in span.start..span.end { @is_open_at(place, minute) }

  @timetables[place].covers_all(span)
}

// Returns the first minute after this one at which some of a place's hours begin, if it's within
// the wait.
internal fn Town.next_opening(self, place: PlaceId, minute: Int, wait: Wait) -> Int? {
  require minute <= Int.max_value() - wait
  claim if result is some(opening) { minute < opening <= minute + wait }
  claim every later in minute + 1..=minute + wait {
    if @opens_at(place, later) { result is some(opening) and opening <= later }
  }

  @timetables[place].next_start(minute, wait)
}

// The claims are written in these terms, which give an answer even for an id that's out of range.

pub spec fn has_distinct_names(places: [Place]) -> Bool {
  every j, later in places {
    every i in 0..j { places[i].name != later.name }
  }
}

pub spec fn Town.is_named(self, place: PlaceId, name: Str) -> Bool {
  place < @places.size and @places[place].name == name
}

pub spec fn Town.serves(self, place: PlaceId, purpose: Str) -> Bool {
  place < @places.size and @places[place].purposes.has(purpose)
}

pub spec fn Town.has_place(self, name: Str) -> Bool {
  any place in @places { place.name == name }
}

pub spec fn Town.has_purpose(self, purpose: Str) -> Bool {
  any place in @places { place.purposes.has(purpose) }
}

pub spec fn Town.is_open_at(self, place: PlaceId, minute: Int) -> Bool {
  place < @places.size and @places[place].open.any(hours => hours.covers(minute))
}

internal spec fn Town.opens_at(self, place: PlaceId, minute: Int) -> Bool {
  @is_open_at(place, minute) and not @is_open_at(place, minute - 1)
}

pub spec fn Town.spec_minutes_between(self, from: PlaceId, to: PlaceId) -> Int {
  claim result >= 0 and (result == 0) == (from == to)

  if from < @places.size and to < @places.size { return @travel[from][to] }
  if from == to { 0 } else { 1 }
}

// That percentage of the whole trip's time, rounded up. Even the quickest trip takes a minute.
pub spec fn Town.spec_paced_minutes(self, pace: Pace, from: PlaceId, to: PlaceId) -> Int {
  opaque

  claim result >= 0 and (result == 0) == (from == to)

  (@spec_minutes_between(from, to) * pace + 99) / 100
}

// Nobody is quicker than its pace allows, or loses a whole minute to rounding. So the usual pace
// changes nothing, and a higher one never makes a trip quicker.
pub proof fn trips_are_rounded_up(town: Town, pace: Pace, other: Pace, from: PlaceId, to: PlaceId) {
  spec minutes = town.spec_paced_minutes(pace, from, to)
  claim 0 <= 100 * minutes - pace * town.spec_minutes_between(from, to) < 100
  claim if pace == 100 { minutes == town.spec_minutes_between(from, to) }
  claim if pace <= other { minutes <= town.spec_paced_minutes(other, from, to) }
}

pub spec fn Town.spec_minutes_from(self, from: Int) -> [u32] { @travel.get(from) else [] }

// Whether these are the times of the quickest routes from a place. No road is a short cut, and
// every other place's time is that of some neighbor plus the road from there.
pub spec fn is_quickest(places: [Place], roads: [Road], origin: Int, times: [u32]) -> Bool {
  times.size == places.size and every to in 0..places.size {
    (every from in 0..places.size {
      every road in roads {
        if road.leads(places[from], places[to]) { times[to] <= times[from] + road.minutes }
      }
    })
      and (to == origin or any from in 0..places.size {
        any road in roads {
          road.leads(places[from], places[to]) and times[to] == times[from] + road.minutes
        }
      })
  }
}

pub spec fn Road.leads(self, from: Place, to: Place) -> Bool {
  (@from == from.name and @to == to.name)
    or (not @is_one_way and @from == to.name and @to == from.name)
}
