// A slow, plain character, who follows README.md and NOTES.md and decides afresh every minute.
//
// It shares no code with the package, but it draws random numbers in the same order. So a change to
// that order, which would give every user's seed other diaries, shows up as a difference too.

import random { Rng }
import routines { Activity, Character, Kind, Need, PlaceId }
import ./plans { Duty, Plans }
import ./worlds { World, id_of }

pub data Urge { met: Int, length: Int }

pub data Life {
  world: World,
  person: Character,
  plans: Plans,
  rng: Rng,
  home: PlaceId,
  here: PlaceId,
  born: Int,
  bound_from: Int = -1440,
  end_of_last_duty: Int = 0,
  end_of_last_outing: Int = 0,
  // How many of its trips took the time from before a change.
  hurried_trips: Int = 0,
  urges: List<Urge> = [],
  // The place of each outing so far.
  outings: List<PlaceId> = [],
  // Each minute since it was born. They run on to the end of whatever it has set about.
  minutes: List<Kind> = [],
}

// Returns what the character is doing in each minute.
pub fn live(world: World, person: Character, days: Int, take rng: Rng) -> List<Kind> {
  var life = Life.new(world, person, 0, days, rng)
  life.minutes_between(0, days * 1440)
}

// It's born at a midnight, and may live until the end of these days.
pub fn Life.new(world: World, person: Character, born: Int, days: Int, take rng: Rng) -> Life {
  home = id_of(person.home)
  var life = Life {
    world,
    person,
    plans: Plans.new(world, person, days),
    rng,
    home,
    here: home,
    born,
  }

  for need in person.needs { life.add_partly_built_urge(born, need.interval) }
  life.begin()
  life
}

// Lives on as far as it has to, to say what it's doing in these minutes.
pub fn Life.minutes_between(edit self, from: Int, until: Int) -> List<Kind> {
  while @now() < until { @decide() }
  @minutes[from - @born..until - @born]
}

// What it has already decided stands. If only the old time would get it to its next commitment, it
// then goes there in that time.
pub fn Life.change(edit self, world: World, person: Character, midnight: Int, days: Int) {
  var old_needs = List.filled_by(@urges.size, i => (@person.needs[i], @urges[i]))
  @urges = []
  for need in person.needs {
    match old_needs.find_where(pair => pair.0 == need) {
      some(i) => @urges.push(old_needs.remove(i).1)
      none => @add_partly_built_urge(midnight, need.interval)
    }
  }

  for minute in midnight - @born..@minutes.size {
    if @minutes[minute] is :stay(place, activity) {
      @minutes[minute] = :stay(place, match activity {
        :outing(i) =>
          new_position(@person.needs, i, person.needs).map(j => Activity.outing(j)) else :finishing
        :commitment(i) => new_position(@person.commitments, i, person.commitments)
            .map(j => Activity.commitment(j))
          else :finishing
        else => activity
      })
    }
  }

  @bound_from = max(midnight, @end_of_last_duty)
  @plans = Plans.new(world, person, days, @bound_from)
  old_world = replace(edit @world, copy world)
  old_pace = @person.pace
  @person = person
  @home = id_of(person.home)

  duty = @missed_duty() else return
  if duty.place >= old_world.travel.size { return }
  minutes = old_world.trip(old_pace, @here, duty.place)
  if @now() + minutes <= duty.minute { @hurry(duty, minutes) }
}

// The nth of some identical items becomes the nth of them in the new list.
fn new_position<T: Equal>(before: [T], index: Int, after: [T]) -> Size? {
  nth = before[..index].count(item => item == before[index])
  List.filled_by(after.size, i => Size(i)).filter(i => after[i] == before[index]).get(nth)
}

// The next commitment that binds it, if it can't be there in time.
pub fn Life.missed_duty(self) -> Duty? {
  if @plans.is_in_time(@free_from(), @here, @now()) { none } else { @plans.duty_from(@free_from()) }
}

fn Life.free_from(self) -> Int { max(@bound_from, @end_of_last_duty) }

fn Life.hurry(edit self, duty: Duty, minutes: Int) {
  @minutes.grow_by(minutes, :trip(@here, duty.place))
  @here = duty.place
  @hurried_trips += 1
  if @now() == duty.minute { return @attend(duty) }
  if @here == @home { @stay(:at_home, min(20, duty.minute - @now())) } else { @stay(:waiting, 1) }
}

fn Life.add_partly_built_urge(edit self, now: Int, interval: Int) {
  met = now - @rng.below(interval)
  @urges.push(@new_urge(met, interval))
}

fn Life.now(self) -> Int { @born + @minutes.size }

fn Life.minutes_to(self, place: PlaceId) -> Int { @world.trip(@person.pace, @here, place) }

fn Life.go(edit self, place: PlaceId) {
  @minutes.grow_by(@minutes_to(place), :trip(@here, place))
  @here = place
}

fn Life.stay(edit self, activity: Activity, length: Int) {
  @minutes.grow_by(length, :stay(@here, activity))
}

fn Life.begin(edit self) {
  if @plans.is_in_time(@born, @home, @born + 1) {
    @stay(:at_home, 1)
  } else if @plans.duty_from(@born) is some(duty) {
    @here = duty.place
    if duty.minute > @born { @stay(:waiting, 1) }
  }
}

fn Life.decide(edit self) {
  if @plans.duty_from(@now()) is some(duty) and not @plans.is_in_time(@now(), @here, @now() + 1) {
    @attend(duty)
  } else if @most_pressing_need() is some(index) {
    @go_out(index)
  } else if @here != @home and @can_leave_soon() {
    @stay_for_an_outing()
  } else {
    @pass_time()
  }
}

fn Life.attend(edit self, duty: Duty) {
  @go(duty.place)
  while @plans.duty_from(@now()) == Duty { ..duty, minute: @now() } {
    @stay(:commitment(duty.commitment), 1)
  }

  @end_of_last_duty = @now()
  meets = copy @person.commitments[duty.commitment].meets
  for index in 0..@urges.size {
    if meets.has(@person.needs[index].purpose) { @meet(index) }
  }
}

fn Life.is_ready(self, urge: Urge) -> Bool {
  thirds = if @here == @home { 3 } else { 2 }
  3 * (@now() - urge.met) >= thirds * urge.length
}

fn Life.can_leave_soon(self) -> Bool {
  for index, need in @person.needs {
    if @is_ready(@urges[index])
        and @plans.first_departure(need, @here, @now()) is some(leaving)
        and @may_stay_until(leaving) {
      return true
    }
  }

  false
}

fn Life.stay_for_an_outing(edit self) {
  loop {
    @stay(@idle_activity(), 1)
    if @most_pressing_need() is some(index) { return @go_out(index) }
  }
}

fn Life.most_pressing_need(self) -> Int? {
  var best: Int? = none
  for index, urge in @urges {
    waited = @now() - urge.met
    if not @is_ready(urge) or @ways_to_meet(@person.needs[index]).is_empty() { continue }

    rival = @urges[best else index]
    if best is none or waited * rival.length > (@now() - rival.met) * urge.length { best = index }
  }

  best
}

// Each place that will do for a need, and when to leave for it.
fn Life.ways_to_meet(self, need: Need) -> List<(PlaceId, Int)> {
  var ready = List<Need>()
  for index, urge in @urges {
    if @is_ready(urge) { ready.push(@person.needs[index]) }
  }

  later = @plans.places_to_wait_for(need, ready, @here, @now())
  @plans.places_for(need, @here, @now()).map(place => (place, @now()))
    + later.filter(((_, leaving)) => @may_stay_until(leaving))
}

fn Life.go_out(edit self, index: Int) {
  need = copy @person.needs[index]
  ways = @ways_to_meet(need)
  place = @choose(ways.map(way => way.0))
  for (option, leaving) in ways {
    if option == place { @stay(@idle_activity(), leaving - @now()) }
  }

  @go(place)
  @stay(:outing(index), need.duration)
  @outings.push(place)
  @end_of_last_outing = @now()
  @meet(index)
}

fn Life.idle_activity(self) -> Activity {
  if @here == @home { return :at_home }
  if @plans.duty_from(@now())?.place == @here { :waiting } else { :staying_on }
}

fn Life.may_stay_until(self, leaving: Int) -> Bool {
  if @idle_activity() is not :staying_on { return true }
  came_for = @minutes.find_last_where(kind => kind is not :stay(_, :staying_on))
  came_for != @end_of_last_outing - @born - 1 or @plans.is_open(@here, @now(), leaving)
}

fn Life.choose(edit self, places: [PlaceId]) -> PlaceId {
  known = places.filter(place => @outings.has(place))
  new = places.filter(place => not @outings.has(place))
  if not known.is_empty() and (new.is_empty() or not @rolls_to_explore()) {
    weights = known.map(place => F64(@outings.count(each => each == place)))
    return known[@rng.weighted(weights) else panic("a known place has had a visit")]
  }

  weights = new.map(place => 1.0 / F64((@minutes_to(place) + 5).pow(2)))
  new[@rng.weighted(weights) else panic("some place will do")]
}

fn Life.rolls_to_explore(edit self) -> Bool {
  chance = F64(@person.curiosity) / F64(@person.curiosity + Set.of(@outings).size)
  F64(u32.wrap(@rng.next())) / F64(1 << 32) < chance
}

fn Life.pass_time(edit self) {
  if @here == @home { return @stay(:at_home, 1) }

  arrival = @now() + @minutes_to(@home)
  var rest = 20
  if @plans.duty_from(@now()) is some(duty)
      and not @plans.is_in_time(@now(), @home, arrival + rest) {
    if duty.place != @home {
      @go(duty.place)
      return @stay(:waiting, 1)
    }

    rest = duty.minute - arrival
  }

  @go(@home)
  @stay(:at_home, rest)
}

fn Life.meet(edit self, index: Int) {
  @urges[index] = @new_urge(@now(), @person.needs[index].interval)
}

fn Life.new_urge(edit self, met: Int, interval: Int) -> Urge {
  Urge { met, length: @rng.between((3 * interval).ceil_div(4), 5 * interval / 4) }
}
