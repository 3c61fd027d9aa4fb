// Answers questions about one character's time by looking at each minute, without the package's own
// arithmetic.

import routines { Character, Need, PlaceId }
import ./worlds { World, calendar, id_of }

// The next minute of a commitment, which has this position in the character's list.
pub data Duty { minute: Int, commitment: Int, place: PlaceId }

pub type Plans {
  world: World,
  patience: Int,
  pace: Int,
  // For each place, whether it's open in each minute.
  open: List<List<Bool>>,
  // For each minute, the first duty from then on.
  duties: List<Duty?>,
}

// In a made-up world, another week is enough for any outing, and to show the next commitment.
pub fn Plans.new(world: World, person: Character, days: Int, bound_from: Int = -1440) -> Plans {
  minutes = (days + 7) * 1440
  open = world.town.places.map(place => {
    calendars = place.open.map(hours => calendar(hours, days + 7))
    List.filled_by(minutes, minute => calendars.any(covered => covered[minute]))
  })

  calendars = person.commitments.map(commitment => calendar(commitment.hours, days + 7, bound_from))
  var duties = List<Duty?>.filled(minutes, none), next: Duty? = none
  for minute in reverse 0..minutes {
    if calendars.find_where(covered => covered[minute]) is some(commitment) {
      next = Duty { minute, commitment, place: id_of(person.commitments[commitment].place) }
    }

    duties[minute] = next
  }

  Plans { world, patience: person.patience, pace: person.pace, open, duties }
}

// Whether someone would have to be at two commitments at once, or between them too quickly, from
// this minute on. The commitments of the week after the diary count too.
pub fn has_clash_from(
  world: World,
  person: Character,
  from: Int,
  days: Int,
  bound_from: Int = -1440,
) -> Bool {
  calendars = person.commitments.map(commitment => calendar(commitment.hours, days + 7, bound_from))
  var last: (Int, Int)? = none
  for minute in from..(days + 7) * 1440 {
    for index, covered in calendars {
      if not covered[minute] { continue }
      place = id_of(person.commitments[index].place)
      if last is some((then, there)) and then + world.trip(person.pace, there, place) >= minute {
        return true
      }

      last = (minute, place)
    }
  }

  false
}

// Returns the world with just the characters whose commitments can be kept for these days.
pub fn without_clashes(world: World, days: Int) -> World {
  characters = world.characters.filter(person => not has_clash_from(world, person, 0, days))
  World { ..world, characters }
}

fn Plans.trip(self, from: PlaceId, to: PlaceId) -> Int { @world.trip(@pace, from, to) }

pub fn Plans.duty_from(self, now: Int) -> Duty? { @duties[now] }

// Whether someone who is at this place until `minute` is in time for the first duty from `now` on.
pub fn Plans.is_in_time(self, now: Int, place: PlaceId, minute: Int) -> Bool {
  duty = @duties[now] else return true
  minute + @trip(place, duty.place) <= duty.minute
}

pub fn Plans.is_open(self, place: PlaceId, from: Int, until: Int) -> Bool {
  @open[place][from..until].all(is_open => is_open)
}

// The places that would do for an outing that leaves now.
pub fn Plans.places_for(self, need: Need, here: PlaceId, now: Int) -> List<PlaceId> {
  List
    .filled_by(@open.size, place => PlaceId(place))
    .filter(place => @fits(need, here, now, now, place))
}

// When the soonest stay begins, of those for any of these needs that leave now.
pub fn Plans.soonest_stay(self, needs: [Need], here: PlaceId, now: Int) -> Int? {
  needs.flat_map(need => @places_for(need, here, now)).map(place => now + @trip(here, place)).min()
}

// The other places that would do for someone who stays put first, and is there within its patience
// of the soonest that it can leave for now. Only if there's none for this need do its `rivals`
// count. Each place comes with the first minute to leave for it.
pub fn Plans.places_to_wait_for(
  self,
  need: Need,
  rivals: [Need],
  here: PlaceId,
  now: Int,
) -> List<(PlaceId, Int)> {
  soonest = @soonest_stay([need], here, now) else @soonest_stay(rivals, here, now) else return []
  var later = List<(PlaceId, Int)>()
  for place in 0..@open.size {
    for leaving in now..=min(now + 1440, soonest + @patience - @trip(here, place)) {
      if @fits(need, here, now, leaving, place) {
        if leaving > now { later.push((place, leaving)) }
        break
      }
    }
  }

  later
}

// The first minute, from now to the end of the character's patience, to leave for any place.
pub fn Plans.first_departure(self, need: Need, here: PlaceId, now: Int) -> Int? {
  for leaving in now..=now + @patience {
    for place in 0..@open.size {
      if @fits(need, here, now, leaving, place) { return leaving }
    }
  }

  none
}

fn Plans.fits(self, need: Need, here: PlaceId, now: Int, leaving: Int, place: PlaceId) -> Bool {
  start = leaving + @trip(here, place)
  @world.town.places[place].purposes.has(need.purpose)
    and @is_open(place, start, start + need.duration)
    and @is_in_time(now, place, start + need.duration)
}
