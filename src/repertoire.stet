// The places that a character has been to on outings, and the choice between those and new ones.

import random { Rng }
import ./town { PlaceId }

// How many places a character knows by the time that it's as likely to return as to explore.
pub type Curiosity = Int where 0 <= it < 1 << 32

// A place that would do for an outing, and the minutes that it takes to get there.
internal data Option { place: PlaceId, minutes_away: Int }

internal type Repertoire { curiosity: Curiosity, visits: Map<PlaceId, Int> = Map() }

internal fn Repertoire.new(curiosity: Curiosity) -> Repertoire { Repertoire { curiosity } }

internal fn Repertoire.set_curiosity(edit self, curiosity: Curiosity) { @curiosity = curiosity }

// Chooses a place and counts the visit. If the options are all new or all known, there's no choice
// between exploring and returning, and curiosity plays no part.
internal fn Repertoire.visit_one_of(edit self, options: [Option], edit rng: Rng) -> PlaceId {
  require not options.is_empty()
  claim options.any(option => option.place == result)
  claim @is_after_visit(old self, result)
  claim (old self).knows(result) != calls_for_exploring(
    any option in options { (old self).knows(option.place) },
    any option in options { not (old self).knows(option.place) },
    (old self).explores_on(next_roll(old rng)),
  )

  known = options.count(option => @visits.has(option.place))
  is_exploring = known == 0
    or (known < options.size and explores(@curiosity, @visits.size, u32.wrap(rng.next())))

  pool = options.filter(option => @visits.has(option.place) != is_exploring)
  weights = pool.map(option => @weight(option))
  chosen = rng.weighted(weights) else panic("some option is of the kind that was chosen")
  @visits.get_or_insert(pool[chosen].place, 0) += 1
  pool[chosen].place
}

// A known place draws a character by its past visits, and a new one by being near.
fn Repertoire.weight(self, option: Option) -> F64 {
  if @visits.get(option.place) is some(visits) {
    F64(visits)
  } else {
    nearness(option.minutes_away)
  }
}

// The five minutes keep a place next door from outweighing all of the others.
fn nearness(minutes_away: Int) -> F64 {
  distance = F64(minutes_away) + 5.0
  1.0 / (distance * distance)
}

fn explores(curiosity: Curiosity, known: Size, roll: u32) -> Bool {
  claim result == is_roll_to_explore(curiosity, known, roll)

  i128(roll) * i128(curiosity + known) < i128(curiosity) * (1 << 32)
}

// This is true of curiosity / (curiosity + known) of the possible rolls.
internal spec fn is_roll_to_explore(curiosity: Int, known: Int, roll: u32) -> Bool {
  roll * (curiosity + known) < curiosity * (1 << 32)
}

// A roll that sends a character exploring would also have done so when it knew fewer places.
pub proof fn knowing_more_never_adds_exploring(
  curiosity: Curiosity,
  fewer: Size,
  more: Size,
  roll: u32,
) {
  require fewer <= more
  claim if is_roll_to_explore(curiosity, more, roll) { is_roll_to_explore(curiosity, fewer, roll) }
}

// The roll only counts if both known and new places will do.
internal spec fn calls_for_exploring(has_known: Bool, has_new: Bool, is_roll: Bool) -> Bool {
  not has_known or (has_new and is_roll)
}

// The roll that a generator is about to give. Only claims use it.
internal fn next_roll(rng: Rng) -> u32 {
  var ahead = copy rng
  u32.wrap(ahead.next())
}

internal spec fn Repertoire.knows(self, place: PlaceId) -> Bool { @visits.has(place) }

internal spec fn Repertoire.explores_on(self, roll: u32) -> Bool {
  is_roll_to_explore(@curiosity, @visits.size, roll)
}

// Whether this is the repertoire of someone with that curiosity, after outings to those places.
internal spec fn Repertoire.is_of(self, curiosity: Int, outings: [PlaceId]) -> Bool {
  @curiosity == curiosity and @visits.size == count_distinct(outings) and every place: PlaceId {
    @knows(place) == outings.has(place) and (@visits.get(place) else 0) == outings.count_of(place)
  }
}

internal spec fn count_distinct(places: [PlaceId]) -> Int {
  last = places.last() else return 0
  earlier = places[..places.size - 1]
  count_distinct(earlier) + if earlier.has(last) { 0 } else { 1 }
}

internal spec fn Repertoire.is_after_visit(self, before: Repertoire, place: PlaceId) -> Bool {
  @curiosity == before.curiosity
    and @visits.size == before.visits.size + (if before.knows(place) { 0 } else { 1 })
    and @visits.get(place) is some(visits)
    and visits == (before.visits.get(place) else 0) + 1
    and every other: PlaceId {
      other == place or @visits.get(other) == before.visits.get(other)
    }
}
