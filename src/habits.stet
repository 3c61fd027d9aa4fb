// What a character wants, and where it goes to get it. All of the randomness is behind this type.

import random { Rng }
import ./character { Character, Need }
import ./hours { minutes_per_day }
import ./repertoire { Option, Repertoire, calls_for_exploring, next_roll }
import ./situation { Situation, Step }
import ./town { PlaceId }
import ./urge { Urge }

// There's an urge for each of the character's needs.
internal type Habits {
  urges: List<Urge>,
  internal readonly repertoire: Repertoire,
  internal readonly rng: Rng,
}

internal fn Habits.new(character: Character, take rng: Rng) -> Habits {
  claim result.repertoire.is_of(character.curiosity, [])

  urges = character.needs.map(need => Urge.at_start(need.interval, edit rng))
  Habits { urges, repertoire: Repertoire.new(character.curiosity), rng }
}

// Returns an outing that starts now, for the most pressing need that can be met.
internal fn Habits.choose_outing(edit self, needs: [Need], situation: Situation) -> Step? {
  claim if result is some(step) {
    step.activity is :outing(_) and situation.allows(needs, step)
  }

  claim if result is some(step) {
    (old self).explains(needs, situation, step)
      and @repertoire.is_after_visit(old @repertoire, step.place)
  } else {
    identical(self, old self)
  }

  for index in @ready_needs(situation) {
    need = needs[index]
    options = options_for(need, situation)
    if options.is_empty() { continue }

    place = @repertoire.visit_one_of(options, edit @rng)
    until = situation.arrival_at(place) + need.duration
    return Step { place, activity: :outing(index), until }
  }

  none
}

// The most pressing comes first, and a tie goes to the one that was listed first.
fn Habits.ready_needs(self, situation: Situation) -> List<Size> {
  var ready = List<Size>()
  for index, urge in @urges {
    if urge.ready_at(situation.is_out()) <= situation.now { ready.push(index) }
  }

  ready.sort_by(index => -@urges[index].pressure(situation.now))
  ready
}

fn options_for(need: Need, situation: Situation) -> List<Option> {
  claim every option in result {
    situation.will_do(need, option.place)
      and option.minutes_away == situation.town.travel_time(situation.here, option.place)
  }

  claim every place: PlaceId {
    if situation.will_do(need, place) {
      any option in result { option.place == place }
    }
  }

  var options = List<Option>()
  for place in situation.town.serving(need.purpose) {
    if situation.can_visit(place, need.duration) {
      options.push(Option { place, minutes_away: situation.arrival_at(place) - situation.now })
    }
  }

  options
}

// Returns when a character who stays put will first have an outing to leave for. If that isn't in
// the next 24 hours, it returns their end, which is when to ask again.
internal fn Habits.next_outing_time(self, needs: [Need], situation: Situation) -> Int {
  claim result >= situation.now

  var soonest = situation.now + minutes_per_day
  for index, need in needs {
    ready = max(situation.now, @urges[index].ready_at(situation.is_out()))
    then = Situation { ..situation, now: ready }
    for place in situation.town.serving(need.purpose) {
      if soonest <= ready { break }
      if then.first_chance(place, need.duration) is some(chance) { soonest = min(soonest, chance) }
    }
  }

  soonest
}

// The needs that a step meets start to build up again when it ends.
internal fn Habits.record(edit self, character: Character, step: Step) {
  claim identical(@repertoire, old @repertoire)

  for index, need in character.needs {
    is_met = match step.activity {
      :outing(chosen) => chosen == index
      :commitment(kept) => character.commitments[kept].meets.has(need.purpose)
      :at_home | :waiting => false
    }

    if is_met {
      @urges[index] = Urge.met_at(step.until, need.interval, edit @rng)
    }
  }
}

// Whether an outing is to a new place just when these habits call for one.
internal spec fn Habits.explains(self, needs: [Need], situation: Situation, step: Step) -> Bool {
  :outing(index) = step.activity else return true
  need = needs.get(index) else return false
  @repertoire.knows(step.place) != calls_for_exploring(
    any place: PlaceId { situation.will_do(need, place) and @repertoire.knows(place) },
    any place: PlaceId {
      situation.will_do(need, place) and not @repertoire.knows(place)
    },
    @repertoire.explores_on(next_roll(@rng)),
  )
}
