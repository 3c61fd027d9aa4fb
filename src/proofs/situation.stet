// Why waiting for a place to open misses no earlier chance.

part of situation

spec fn opens_at(hours: Hours, minute: Int) -> Bool {
  hours.covers(minute) and not hours.covers(minute - 1)
}

// If a visit doesn't fit now and does later, then by that time one has fitted that arrives just as
// some hours begin.
proof fn begins_at_an_opening(situation: Situation, place: PlaceId, duration: Int, later: Int) {
  require place < situation.town.places.size, duration >= 1, later >= situation.now
  require not situation.fits(situation.here, situation.now, place, duration)
  claim if situation.fits(situation.here, later, place, duration) {
    any minute in situation.now + 1..=later {
      situation.fits(situation.here, minute, place, duration)
        and any hours in situation.town.places[place].open {
          opens_at(hours, minute + situation.trip_time(situation.here, place))
        }
    }
  }

  decreases later - situation.now

  if later > situation.now { begins_at_an_opening(situation, place, duration, later - 1) }
}
