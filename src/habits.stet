// What a character wants, and where it goes to get it. All of the randomness is behind this type.

import random { Rng }
import ./change { partner }
import ./character { Character, Need }
import ./choices { is_within_patience, meets }
import ./hours { minutes_per_day }
import ./repertoire { Option, Repertoire, calls_for_exploring, next_roll }
import ./situation { Choice, Situation, Step }
import ./town { PlaceId }
import ./urge { Urge }

// There's an urge for each of the character's needs.
internal type Habits {
  internal readonly urges: List<Urge>,
  internal readonly repertoire: Repertoire,
  internal readonly rng: Rng,
}

internal fn Habits.new(character: Character, now: Int, take rng: Rng) -> Habits {
  claim result.repertoire.is_of(character.curiosity, [])
  claim result.urges.size == character.needs.size
  claim every index, urge in result.urges {
    urge.met <= now and urge.builds_over(character.needs[index].interval)
  }

  urges = character.needs.map(need => Urge.at_start(now, need.interval, edit rng))
  Habits { urges, repertoire: Repertoire.new(character.curiosity), rng }
}

// Takes on the character's new needs and curiosity. Past visits still count.
internal fn Habits.adapt(edit self, before: [Need], character: Character, now: Int) {
  proved require @urges.size == before.size
  claim @urges.size == character.needs.size
  claim every index, urge in @urges {
    (old self).hands_on(before, character.needs, index, now, urge)
  }

  var urges = List<Urge>()
  for index, need in character.needs {
    invariant every done, urge in urges {
      (old self).hands_on(before, character.needs, done, now, urge)
    }

    urges.push(match partner(character.needs, index, before) {
      some(i) => @urges[i]
      none => Urge.at_start(now, need.interval, edit @rng)
    })
  }

  @urges = urges
  @repertoire.set_curiosity(character.curiosity)
}

// Returns an outing if the character could leave for one now. It's for the most pressing need that
// it could leave for, or that's worth waiting for.
internal fn Habits.choose_outing(edit self, needs: [Need], situation: Situation) -> Step? {
  claim if result is some(step) {
    step.activity is :outing(_)
      and situation.allows(needs, step)
      and step.choice.put_off_until is none
  }

  claim if result is some(step) {
    (old self).explains(needs, situation, step)
      and @repertoire.is_after_visit(old @repertoire, step.place)
  } else {
    identical(self, old self)
  }

  claim identical(@urges, old @urges)
  claim if result is some(step) {
    is_within_patience(needs, situation, step)
      and @is_soonest(needs, situation, step.choice.soonest_start)
  }

  claim if result is some(step) { @passes_over_nothing(needs, situation, step) }
  claim (result is not none) == @wants_out(needs, situation, situation.now)
  claim if result is some(step) and step.activity is :outing(index) {
    @is_ready_for(index, situation)
  }

  ready = @ready_needs(situation)
  soonest_start = try soonest_stay(needs, ready, situation)
  for done, index in ready {
    invariant every earlier in ready[..done] {
      every place: PlaceId { not situation.will_do(needs[earlier], place, soonest_start) }
    }

    need = needs[index]
    options = options_for(need, situation, soonest_start)
    if options.is_empty() { continue }

    place = @repertoire.visit_one_of(options, edit @rng)
    leaving =
      situation.departure_for(place, need.duration) else panic("every option can be visited")
    delay = leaving - situation.now
    until = situation.arrival_at(place) + delay + need.duration
    return Step { place, activity: :outing(index), until, delay, choice: Choice { soonest_start } }
  }

  none
}

// The most pressing comes first, and a tie goes to the one that was listed first.
fn Habits.ready_needs(self, situation: Situation) -> List<Size> {
  claim every index: Size { result.has(index) == @is_ready_for(index, situation) }

  claim every j, later in result {
    every i in 0..j {
      not (@urges[later].pressure(situation.now) > @urges[result[i]].pressure(situation.now))
    }
  }

  var ready = List<Size>()
  for index, urge in @urges {
    if urge.ready_at(situation.is_out()) <= situation.now { ready.push(index) }
  }

  ready.sort_by(index => -@urges[index].pressure(situation.now))
  ready
}

// Returns when the soonest stay would begin, of those that the character could leave for now to
// meet any of the `ready` needs.
fn soonest_stay(needs: [Need], ready: [Size], situation: Situation) -> Int? {
  claim if result is some(start) {
    any index in ready {
      index < needs.size and situation.has_stay_at(needs[index], start)
    }
  }

  claim every index in ready {
    index < needs.size
      and every place: PlaceId { is_no_sooner(situation, needs[index], place, result) }
  }

  var soonest_start: Int? = none
  for index in ready {
    need = needs[index]
    places = situation.town.serving(need.purpose)
    spec bound = soonest_start
    for tried, place in places {
      invariant if bound is some(before) { soonest_start is some(best) and best <= before }
      invariant every earlier in places[..tried] {
        is_no_sooner(situation, need, earlier, soonest_start)
      }

      start = situation.arrival_at(place)
      if soonest_start is some(best) and best <= start { continue }
      if situation.can_visit(place, need.duration) { soonest_start = start }
    }
  }

  soonest_start
}

// Whether leaving for this place now wouldn't meet the need, or wouldn't improve on the
// `soonest_start`.
spec fn is_no_sooner(
  situation: Situation,
  need: Need,
  place: PlaceId,
  soonest_start: Int?,
) -> Bool {
  not situation.town.serves(place, need.purpose)
    or not situation.fits(situation.here, situation.now, place, need.duration)
    or (soonest_start is some(start)
      and start <= situation.now + situation.spec_paced_minutes(situation.here, place))
}

// Returns the places that will do for a need. The first place that it's time to leave for is only
// the farthest, or the first to open, so those that are worth a wait have to be options too, or
// they'd never be chosen.
fn options_for(need: Need, situation: Situation, soonest_start: Int) -> List<Option> {
  claim every option in result {
    situation.will_do(need, option.place, soonest_start)
      and option.minutes_away == situation.spec_paced_minutes(situation.here, option.place)
  }

  claim every place: PlaceId {
    if situation.will_do(need, place, soonest_start) {
      any option in result { option.place == place }
    }
  }

  (options, others) = options_at_once(need, situation)

  // A stay is worth a wait if it begins within the character's patience of one that it could leave
  // for now. That's this need's own soonest stay, so that its places compete with each other. Only
  // if it has none is it the `soonest_start` of any need, so that it competes with the other needs.
  nearest = options.min_by(option => option.minutes_away)
  own_start = nearest.map(option => situation.now + option.minutes_away)
  latest_start = (own_start else soonest_start) + situation.patience
  options + options_after_a_wait(others, need, situation, latest_start)
}

// Returns the places for a need that the character could leave for now, and then the others.
fn options_at_once(need: Need, situation: Situation) -> (List<Option>, List<PlaceId>) {
  claim every option in result.0 {
    situation.town.serves(option.place, need.purpose)
      and situation.fits(situation.here, situation.now, option.place, need.duration)
      and option.minutes_away == situation.spec_paced_minutes(situation.here, option.place)
  }

  claim every place: PlaceId {
    if situation.town.serves(place, need.purpose)
        and situation.fits(situation.here, situation.now, place, need.duration) {
      any option in result.0 { option.place == place }
    }
  }

  claim every place: PlaceId {
    result.1.has(place)
      == (situation.town.serves(place, need.purpose)
        and not situation.fits(situation.here, situation.now, place, need.duration))
  }

  var options = List<Option>(), others = List<PlaceId>()
  places = situation.town.serving(need.purpose)
  for done, place in places {
    invariant every earlier in places[..done] {
      others.has(earlier) or situation.fits(situation.here, situation.now, earlier, need.duration)
    }

    if situation.can_visit(place, need.duration) {
      options.push(Option { place, minutes_away: situation.arrival_at(place) - situation.now })
    } else {
      others.push(place)
    }
  }

  (options, others)
}

// Of these places, which the character can't leave for now, returns those where a stay could begin
// by `latest_start`. Nobody stays put for over 24 hours, however far off that is.
fn options_after_a_wait(
  places: [PlaceId],
  need: Need,
  situation: Situation,
  latest_start: Int,
) -> List<Option> {
  proved require every place in places {
    not situation.fits(situation.here, situation.now, place, need.duration)
  }

  claim every option in result {
    places.has(option.place)
      and situation.can_begin_by(option.place, need.duration, latest_start)
      and option.minutes_away == situation.spec_paced_minutes(situation.here, option.place)
  }

  claim every place in places {
    if situation.can_begin_by(place, need.duration, latest_start) {
      any option in result { option.place == place }
    }
  }

  var options = List<Option>()
  for place in places {
    arrival = situation.arrival_at(place)
    wait = min(latest_start - arrival, minutes_per_day)
    if wait > 0 and situation.departure_for(place, need.duration, wait) is not none {
      options.push(Option { place, minutes_away: arrival - situation.now })
    }
  }

  options
}

// Whether the character could leave within its patience for a need that it's already ready to act
// on.
internal fn Habits.can_leave_soon(self, needs: [Need], situation: Situation) -> Bool {
  claim result == any index, need in needs {
    @is_ready_for(index, situation) and situation.can_leave_soon_for(need)
  }

  for index, need in needs {
    if @urges[index].ready_at(situation.is_out()) <= situation.now
        and has_place_soon(need, situation) {
      return true
    }
  }

  false
}

fn has_place_soon(need: Need, situation: Situation) -> Bool {
  claim result == situation.can_leave_soon_for(need)

  for place in situation.town.serving(need.purpose) {
    if situation.departure_for(place, need.duration, situation.patience) is not none { return true }
  }

  false
}

// Returns when a character who stays put will first have an outing to leave for. If that isn't in
// the next 24 hours, it returns their end, which is when to ask again.
internal fn Habits.next_outing_time(self, needs: [Need], situation: Situation) -> Int {
  claim result >= situation.now
  claim result == situation.now + 1440 or @wants_out(needs, situation, result)
  claim every minute in situation.now..result { not @wants_out(needs, situation, minute) }

  var leaving = situation.now + minutes_per_day
  for index, need in needs {
    invariant leaving <= situation.now + 1440
    invariant leaving == situation.now + 1440 or @wants_out(needs, situation, leaving)

    // None of the needs so far has an outing to leave for sooner.
    invariant every minute in situation.now..leaving {
      not @wants_out(needs[..index], situation, minute)
    }

    ready = max(situation.now, @urges[index].ready_at(situation.is_out()))
    then = Situation { ..situation, now: ready }
    places = situation.town.serving(need.purpose)
    spec bound = leaving
    for done, place in places {
      invariant leaving <= bound
      invariant every earlier in places[..done] {
        every minute in ready..leaving {
          not situation.fits(situation.here, minute, earlier, need.duration)
        }
      }

      if leaving <= ready { break }
      if then.first_chance(place, need.duration) is some(chance) { leaving = min(leaving, chance) }
    }
  }

  leaving
}

// The needs that a step meets start to build up again when it ends.
internal fn Habits.record(edit self, character: Character, step: Step) {
  proved require @urges.size == character.needs.size
  claim @has_recorded(old self, character, step)

  for index, need in character.needs {
    is_met = match step.activity {
      :outing(chosen) => chosen == index
      :commitment(kept) => character.commitments[kept].meets.has(need.purpose)
      :at_home | :waiting | :staying_on | :finishing => false
    }

    if is_met {
      @urges[index] = Urge.met_at(step.until, need.interval, edit @rng)
    }
  }
}

// Whether all that has changed is that the needs which the step meets have started afresh.
internal spec fn Habits.has_recorded(
  self,
  before: Habits,
  character: Character,
  step: Step,
) -> Bool {
  identical(@repertoire, before.repertoire)
    and @urges.size == character.needs.size
    and every index, urge in @urges {
      if meets(character, :stay(step.place, step.activity), index) {
        urge.met == step.until and urge.builds_over(character.needs[index].interval)
      } else {
        before.urges.get(index) == urge
      }
    }
}

// Whether a need has the urge of the one that it pairs off with, or else one that's partly built
// up.
internal spec fn Habits.hands_on(
  self,
  before: [Need],
  after: [Need],
  index: Int,
  now: Int,
  urge: Urge,
) -> Bool {
  need = after.get(index) else return false
  place_in_line = after[..index].count_of(need)
  if before.count_of(need) <= place_in_line {
    return now - need.interval < urge.met <= now and urge.builds_over(need.interval)
  }

  any i, earlier in before {
    earlier == need and before[..i].count_of(need) == place_in_line and @urges.get(i) == urge
  }
}

// Whether an outing is to a new place just when these habits call for one.
internal spec fn Habits.explains(self, needs: [Need], situation: Situation, step: Step) -> Bool {
  :outing(index) = step.activity else return true
  need = needs.get(index) else return false
  @repertoire.knows(step.place) != calls_for_exploring(
    any place: PlaceId {
      situation.will_do(need, place, step.choice.soonest_start) and @repertoire.knows(place)
    },
    any place: PlaceId {
      situation.will_do(need, place, step.choice.soonest_start) and not @repertoire.knows(place)
    },
    @repertoire.explores_on(next_roll(@rng)),
  )
}

// Whether the soonest stay that the character could leave for now, for any need that it's ready to
// act on, begins at this minute.
internal spec fn Habits.is_soonest(self, needs: [Need], situation: Situation, start: Int) -> Bool {
  (any index, need in needs {
    @is_ready_for(index, situation) and situation.has_stay_at(need, start)
  })
    and every index, need in needs {
      if @is_ready_for(index, situation) { situation.has_no_stay_before(need, start) }
    }
}

// Whether no place will do for any need that's ready, and more pressing than the outing's.
spec fn Habits.passes_over_nothing(self, needs: [Need], situation: Situation, step: Step) -> Bool {
  :outing(chosen) = step.activity else return false
  chosen < @urges.size and every index, need in needs {
    if @is_ready_for(index, situation)
        and @urges[index].pressure(situation.now) > @urges[chosen].pressure(situation.now) {
      every place: PlaceId {
        not situation.will_do(need, place, step.choice.soonest_start)
      }
    }
  }
}

// Whether the character would now act on the need that has this position in its list.
internal spec fn Habits.is_ready_for(self, index: Int, situation: Situation) -> Bool {
  0 <= index < @urges.size
    and @urges[index].is_ready(situation.now, situation.here != situation.home)
}

// Whether someone who stays put until this minute is then ready for an outing that fits.
internal spec fn Habits.wants_out(self, needs: [Need], situation: Situation, minute: Int) -> Bool {
  any index, need in needs {
    @is_ready_for(index, Situation { ..situation, now: minute })
      and situation.has_place_for(need, situation.here, minute)
  }
}
