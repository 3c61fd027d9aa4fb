// What the clock allows a character to do next. Nothing here is random.

part proofs/situation

import ./agenda { Appointment }
import ./character { Need, Patience }
import ./diary { Activity }
import ./hours { Minutes, Span, Wait }
import ./town { Pace, PlaceId, Town }

// Nobody makes a trip home to be there for less than this many minutes.
const shortest_rest = 20

// A character at the end of a stay. `next` is the first appointment that isn't over.
internal data Situation {
  town: read Town,
  home: PlaceId,
  here: PlaceId,
  now: Int,
  next: Appointment?,
  patience: Patience,
  pace: Pace,
  is_after_outing: Bool,
}

// A stay, and the trip to it if it's at another place. The character first stays put for `delay`
// minutes, so as not to arrive before the place opens.
internal data Step {
  place: PlaceId,
  activity: Activity,
  until: Int,
  delay: Int = 0,
  choice: Choice = Choice {},
}

// Claims call this too, so its own claim keeps a slip here from changing what they say.
internal fn Step.is_outing(self) -> Bool {
  claim result == (@activity is :outing(_))

  @activity is :outing(_)
}

// How an outing came to be chosen, which only claims need to know.
internal data Choice {
  // When the character chose, if it first had to stay put until some outing fitted.
  put_off_until: Int? = none,
  // When the soonest stay would have begun, of those that it could leave for as it chose.
  soonest_start: Int = 0,
}

// A diary begins at home, unless the first appointment can't be reached from there.
internal fn first_step(
  town: Town,
  pace: Pace,
  home: PlaceId,
  next: Appointment?,
  now: Int,
) -> Step {
  if next is some(first) and now + town.paced_minutes(pace, home, first.place) >= first.start {
    if first.start <= now { return attend(first) }
    return Step { place: first.place, activity: :waiting, until: now + 1 }
  }

  Step { place: home, activity: :at_home, until: now + 1 }
}

fn attend(appointment: Appointment) -> Step {
  Step {
    place: appointment.place,
    activity: :commitment(appointment.commitment),
    until: appointment.end,
  }
}

internal fn Situation.is_out(self) -> Bool { @here != @home }

// What time that's passed here counts as.
internal fn Situation.idle_activity(self) -> Activity {
  if @here == @home { return :at_home }
  if @next?.place == @here { :waiting } else { :staying_on }
}

internal fn Situation.arrival_at(self, place: PlaceId) -> Int {
  @now + @town.paced_minutes(@pace, @here, place)
}

// The last moment for leaving this place and still being on time.
internal fn Situation.leave_by(self, place: PlaceId) -> Int {
  next = @next else return Int.max_value()
  next.start - @town.paced_minutes(@pace, place, next.place)
}

// Whether a character who left now could stay this long while the place is open, and still be on
// time for the next appointment.
internal fn Situation.can_visit(self, place: PlaceId, duration: Minutes) -> Bool {
  claim result == @fits(@here, @now, place, duration)

  start = @arrival_at(place)
  stay = Span { start, end: start + duration }
  stay.end <= @leave_by(place) and @town.is_open_for(place, stay)
}

// Returns the first moment within the wait at which the character could leave for that visit.
internal fn Situation.first_chance(
  self,
  place: PlaceId,
  duration: Minutes,
  wait: Wait = 1440,
) -> Int? {
  claim if result is some(chance) {
    @now <= chance <= @now + wait and @fits(@here, chance, place, duration)
  }

  claim every minute in @now..=@now + wait {
    if @fits(@here, minute, place, duration) { result is some(chance) and chance <= minute }
  }

  arrival = @arrival_at(place)
  latest = @leave_by(place)
  var start = arrival
  while start + duration <= latest {
    invariant every minute in @now..@now + start - arrival {
      not @fits(@here, minute, place, duration)
    }

    decreases arrival + wait - start

    if @town.is_open_for(place, Span { start, end: start + duration }) {
      return @now + (start - arrival)
    }

    // Waiting only helps if it means arriving just as the place opens.
    proof begins_at_an_opening(
      Situation { ..self, now: @now + start - arrival },
      place,
      duration,
      @now + wait,
    )
    start = try @town.next_opening(place, start, arrival + wait - start)
  }

  none
}

// Returns that moment, if the character can stay put until then.
internal fn Situation.departure_for(
  self,
  place: PlaceId,
  duration: Minutes,
  wait: Wait = 1440,
) -> Int? {
  claim if result is some(leaving) {
    leaving <= @now + wait and @can_leave_at(leaving, place, duration)
  }

  claim every minute in @now..=@now + wait {
    if @can_leave_at(minute, place, duration) { result is some(leaving) and leaving <= minute }
  }

  leaving = try @first_chance(place, duration, wait)
  needs_open = @is_after_outing and @idle_activity() is :staying_on
  if needs_open and not @town.is_open_for(@here, Span { start: @now, end: leaving }) { return none }
  leaving
}

// Returns the step that keeps the next appointment, once there's no time for anything else.
internal fn Situation.duty(self) -> Step? {
  if @now < @leave_by(@here) { none } else { attend(try @next) }
}

// Returns the shortest stay that comes of leaving for this appointment now, however early that is.
internal fn Situation.straight_to(self, next: Appointment) -> Step {
  if @arrival_at(next.place) == next.start { attend(next) } else { @short_rest(next.place) }
}

// Returns the shortest stay that passes the time. That's at home if it's worth the trip, and
// otherwise at the place of the next appointment.
internal fn Situation.pause(self) -> Step {
  if @next is some(next) and @rested_at() > @leave_by(@home) { return @short_rest(next.place) }
  @short_rest(@home)
}

// Returns the least that a character stays at a place where it has come to pass the time. That's a
// minute of waiting, or a rest at home, which an appointment there may cut short.
fn Situation.short_rest(self, place: PlaceId) -> Step {
  if place != @home {
    return Step { place, activity: :waiting, until: @arrival_at(place) + 1 }
  }

  Step { place, activity: :at_home, until: min(@rested_at(), @leave_by(@home)) }
}

// When a whole rest at home would end. It's only a minute for someone who is there already.
fn Situation.rested_at(self) -> Int {
  @arrival_at(@home) + if @is_out() { shortest_rest } else { 1 }
}

internal spec fn Situation.spec_paced_minutes(self, from: PlaceId, to: PlaceId) -> Int {
  @town.spec_paced_minutes(@pace, from, to)
}

// Whether someone who left `from` at that minute would find the place open for the whole stay, and
// be on time for the next appointment afterward.
internal spec fn Situation.fits(
  self,
  from: PlaceId,
  leaving: Int,
  place: PlaceId,
  duration: Int,
) -> Bool {
  arrival = leaving + @spec_paced_minutes(from, place)
  if @next is some(next)
      and arrival + duration + @spec_paced_minutes(place, next.place) > next.start {
    return false
  }

  every minute in arrival..arrival + duration { @town.is_open_at(place, minute) }
}

// Whether the character could stay put until this minute of the next 24 hours, and then leave for a
// visit that fits.
internal spec fn Situation.can_leave_at(self, leaving: Int, place: PlaceId, duration: Int) -> Bool {
  @now <= leaving <= @now + 1440
    and @may_stay_until(leaving)
    and @fits(@here, leaving, place, duration)
}

// Whether such a visit could begin by this minute.
internal spec fn Situation.can_begin_by(self, place: PlaceId, duration: Int, minute: Int) -> Bool {
  any leaving in @now..=@now + 1440 {
    @can_leave_at(leaving, place, duration)
      and leaving + @spec_paced_minutes(@here, place) <= minute
  }
}

// Whether the character could leave to meet the need within its patience.
internal spec fn Situation.can_leave_soon_for(self, need: Need) -> Bool {
  any place: PlaceId {
    @town.serves(place, need.purpose)
      and any leaving in @now..=@now + @patience { @can_leave_at(leaving, place, need.duration) }
  }
}

// Whether this place is one of those to choose from for the need. It isn't left out for being so
// near that it's too early to leave.
internal spec fn Situation.will_do(self, need: Need, place: PlaceId, soonest_start: Int) -> Bool {
  @town.serves(place, need.purpose) and any leaving in @now..=@now + 1440 {
    @can_leave_at(leaving, place, need.duration)
      and (leaving == @now
        or @is_worth_waiting(need, leaving + @spec_paced_minutes(@here, place), soonest_start))
  }
}

// Whether the character may wait, to begin its stay for the need at that minute. That can't be more
// than its patience after the soonest of the stays that it could leave for now. If there's none for
// this need, it goes by the `soonest_start` for any need.
internal spec fn Situation.is_worth_waiting(
  self,
  need: Need,
  arrival: Int,
  soonest_start: Int,
) -> Bool {
  if @has_place_for(need, @here, @now) {
    @has_no_stay_before(need, arrival - @patience)
  } else {
    arrival <= soonest_start + @patience
  }
}

// Whether the character could leave now for a stay that meets the need and begins at this minute.
internal spec fn Situation.has_stay_at(self, need: Need, start: Int) -> Bool {
  any place: PlaceId {
    @town.serves(place, need.purpose)
      and @fits(@here, @now, place, need.duration)
      and @now + @spec_paced_minutes(@here, place) == start
  }
}

// Whether it couldn't for any stay that begins sooner.
internal spec fn Situation.has_no_stay_before(self, need: Need, start: Int) -> Bool {
  every place: PlaceId {
    if @town.serves(place, need.purpose) and @fits(@here, @now, place, need.duration) {
      start <= @now + @spec_paced_minutes(@here, place)
    }
  }
}

// Whether the character may stay put until then. Opening hours only bind someone who is staying on
// after an outing.
internal spec fn Situation.may_stay_until(self, leaving: Int) -> Bool {
  @is_at_home_or_early()
    or not @is_after_outing
    or every minute in @now..leaving { @town.is_open_at(@here, minute) }
}

internal spec fn Situation.is_at_home_or_early(self) -> Bool {
  @here == @home or (@next is some(next) and next.place == @here)
}

// Whether an outing that left `from` at that minute could meet the need somewhere.
internal spec fn Situation.has_place_for(self, need: Need, from: PlaceId, leaving: Int) -> Bool {
  any place: PlaceId {
    @town.serves(place, need.purpose) and @fits(from, leaving, place, need.duration)
  }
}

// Whether the next appointment can still be reached on time.
internal spec fn Situation.is_on_time(self) -> Bool {
  next = @next else return true
  @now + @spec_paced_minutes(@here, next.place) <= next.start < next.end
}

internal spec fn Situation.on_choosing(self, step: Step) -> Situation {
  Situation { ..self, now: step.choice.put_off_until else @now }
}

internal spec fn Situation.stay_start(self, step: Step) -> Int {
  @now + step.delay + @spec_paced_minutes(@here, step.place)
}

// Whether a step has a stay, and either keeps the next appointment or leaves time to reach it.
internal spec fn Situation.allows(self, needs: [Need], step: Step) -> Bool {
  arrival = @stay_start(step)
  if step.delay < 0 or step.until <= arrival { return false }
  if step.delay > 0 and not (step.activity is :outing(_) and @may_stay_until(@now + step.delay)) {
    return false
  }

  if step.activity is :commitment(index) {
    return @next is some(next)
      and index == next.commitment
      and step.place == next.place
      and arrival == next.start
      and step.until == next.end
  }

  if @next is some(next) and step.until + @spec_paced_minutes(step.place, next.place) > next.start {
    return false
  }

  if step.activity is :staying_on | :finishing { return false }
  if step.activity is :at_home { return step.place == @home }
  :outing(index) = step.activity else return @next is some(next) and step.place == next.place
  index < needs.size
    and @town.serves(step.place, needs[index].purpose)
    and step.until == arrival + needs[index].duration
    and every minute in arrival..step.until { @town.is_open_at(step.place, minute) }
}
