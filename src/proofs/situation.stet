// Why waiting for a place to open misses no earlier chance.

part of situation

// If a visit doesn't fit now and does later, then by that time the place has opened.
proof fn begins_at_an_opening(situation: Situation, place: PlaceId, duration: Int, last: Int) {
  require duration >= 1, last >= situation.now
  require not situation.fits(situation.here, situation.now, place, duration)

  spec trip = situation.spec_paced_minutes(situation.here, place)
  claim every later in situation.now..=last {
    if situation.fits(situation.here, later, place, duration) {
      any minute in situation.now + trip + 1..=later + trip {
        situation.town.opens_at(place, minute)
      }
    }
  }

  decreases last - situation.now

  if last > situation.now { begins_at_an_opening(situation, place, duration, last - 1) }
}
