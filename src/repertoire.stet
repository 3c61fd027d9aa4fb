// The places that a character has been to on outings, and the choice between those and new ones.

import random { Rng }
import ./town { PlaceId }

// How many places a character knows by the time that it's as likely to return as to explore.
pub type Curiosity = Int where 0 <= it < 1 << 32

// A place that would do for an outing, and the minutes that it takes to get there.
internal data Option { place: PlaceId, minutes_away: Int }

internal type Repertoire { curiosity: Curiosity, visits: Map<PlaceId, Int> = Map() }

internal fn Repertoire.new(curiosity: Curiosity) -> Repertoire { Repertoire { curiosity } }

// Chooses a place and counts the visit. If the options are all new or all known, there's no choice
// between exploring and returning, and curiosity plays no part.
internal fn Repertoire.visit_one_of(edit self, options: [Option], edit rng: Rng) -> PlaceId {
  require not options.is_empty()
  claim options.any(option => option.place == result)

  known = options.count(option => @visits.has(option.place))
  is_exploring = known == 0
    or (known < options.size and explores(@curiosity, @visits.size, u32.wrap(rng.next())))

  weights = options.map(option => @weight(option, is_exploring))
  chosen = rng.weighted(weights) else panic("some option is of the kind that was chosen")
  @visits.increment(options[chosen].place)
  options[chosen].place
}

// A known place draws a character by its past visits, and a new one by being near.
fn Repertoire.weight(self, option: Option, is_exploring: Bool) -> F64 {
  match (is_exploring, @visits.get(option.place)) {
    (true, none) => nearness(option.minutes_away)
    (false, some(visits)) => F64(visits)
    (true, some(_)) | (false, none) => 0.0
  }
}

// The five minutes keep a place next door from outweighing all of the others.
fn nearness(minutes_away: Int) -> F64 {
  distance = F64(minutes_away) + 5.0
  1.0 / (distance * distance)
}

// This is true of curiosity / (curiosity + known) of the possible rolls.
fn explores(curiosity: Curiosity, known: Size, roll: u32) -> Bool {
  i128(roll) * i128(curiosity + known) < i128(curiosity) * (1 << 32)
}

// A roll that sends a character exploring would also have done so when it knew fewer places.
pub proof fn knowing_more_never_adds_exploring(
  curiosity: Curiosity,
  fewer: Size,
  more: Size,
  roll: u32,
) {
  require fewer <= more
  claim if explores(curiosity, more, roll) { explores(curiosity, fewer, roll) }
}
