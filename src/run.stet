// A town and its people, kept so that their lives can be carried on.

import random { Rng }
import ./change {
  ChangeError, has_no_namesakes, is_ambiguous, keeps_places, match_by_name, position_of,
  refuse_moved_places,
}
import ./character { Character, CharacterError, Problem, from_the_first }
import ./diary { Diary }
import ./hours { Period }
import ./occupancy { Occupancy, adds_up, is_peak, tally }
import ./rules { follows_rules, has_all_it_needs, is_impossible, is_numbered_truly }
import ./town { Town, TripTimes }
import ./traveler { DayCount, Traveler, begin }

// There's a diary for each character and a total for each place, in the order that they were given.
pub data Routines { diaries: List<Diary>, occupancy: List<Occupancy> }

// It holds no diaries, so it doesn't get larger as the days go by.
pub type Run {
  pub readonly town: Town,
  pub readonly characters: List<Character>,
  // How many days have been lived, which is also the number of the next one.
  pub readonly days: DayCount,
  travelers: List<Traveler>,
}
  claim @travelers.size == @characters.size
  claim every i, traveler in @travelers { traveler.is_ready(@characters[i], @days * 1440) }

// Returns what `grow` does, along with a run that can be carried on from there.
pub fn Run.start(
  take town: Town,
  take characters: List<Character>,
  days: DayCount,
  edit rng: Rng,
) -> (Run, Routines) fails CharacterError uses nothing {
  claim if succeeds {
    identical(result.0.town, old town)
      and result.0.characters == old characters
      and result.0.days == days
  }

  claim if succeeds { result.0.is_summed_up_by(result.1) }
  claim if succeeds {
    every i, diary in result.1.diaries {
      has_arrived(result.0.travelers[i], old town, (old characters)[i], diary, Period {
        first: 0,
        after: days,
      })
    }
  }

  claim if fails {
    any person in old characters { is_impossible(old town, person, 0, from_the_first) }
  }

  claim terminates

  (travelers, routines) = begin_all(town, characters, days, edit rng, keeps_travelers: true)
  (Run { town, characters, days, travelers }, routines)
}

// Lives everyone's first days, for both `grow` and `Run.start`. Only a run has a use for the
// travelers, and keeping them would cost `grow` time and memory.
pub fn begin_all(
  town: Town,
  characters: [Character],
  days: DayCount,
  edit rng: Rng,
  keeps_travelers: Bool,
) -> (List<Traveler>, Routines) fails CharacterError {
  period = Period { first: 0, after: days }
  var travelers = List<Traveler>(), diaries = List<Diary>()
  for done, person in characters {
    invariant diaries.size == done and (travelers.size == done or not keeps_travelers)

    (traveler, diary) = begin(town, person, period, random.new(rng.next())) catch problem {
      fail CharacterError { character: person.name, problem }
    }

    if keeps_travelers { travelers.push(traveler) }
    diaries.push(diary)
  }

  (travelers, with_occupancy(town, diaries))
}

fn with_occupancy(town: Town, take diaries: List<Diary>) -> Routines {
  Routines { occupancy: tally(town.places.size, diaries), diaries }
}

// Lives this many more days, and returns the diaries and occupancy of just those.
//
// A new town or cast comes in at the midnight that they begin with. Characters are matched by name,
// and each newcomer takes one number from `rng`. A refusal leaves the run and `rng` as they were.
pub fn Run.carry_on(
  edit self,
  days: DayCount,
  edit rng: Rng,
  take town: Town? = none,
  take characters: List<Character>? = none,
) -> Routines fails CharacterError | ChangeError uses nothing {
  claim if fails { identical(self, old self) and identical(rng, old rng) }
  claim if succeeds { @days == old @days + days and @is_summed_up_by(result) }
  claim if succeeds {
    identical(@town, old town else old @town)
      and @characters == (old characters else old @characters)
  }

  claim if succeeds and @differs_from(old self) {
    keeps_places(old @town, @town) and has_no_namesakes(old @characters, @characters)
  }

  // So there's always a cast that gets a run past a repeated name.
  claim if fails ChangeError.repeated_name(name) {
    is_ambiguous(old @characters, old characters else old @characters, name)
  }

  claim if succeeds {
    every diary in result.diaries {
      diary.start() == old @days * 1440 and diary.end() == @days * 1440
    }
  }

  claim if succeeds {
    every i, diary in result.diaries { @follows_on(old self, i, diary) }
  }

  claim if succeeds {
    every i, diary in result.diaries {
      every entry in diary.entries { is_numbered_truly(@characters[i], entry) }
    }
  }

  claim terminates

  period = Period { first: @days, after: @days + days }
  new_town = town else @town
  cast = characters else @characters
  is_change =
    (town is not none and new_town != @town) or (characters is not none and cast != @characters)
  if is_change { refuse_moved_places(@town, new_town) }
  origins = if is_change {
    match_by_name(@characters, cast)
  } else {
    List<Size?>.filled_by(cast.size, i => i)
  }

  var seeds = copy rng, travelers = List<Traveler>(), diaries = List<Diary>()
  for i, person in cast {
    invariant travelers.size == i and diaries.size == i
    invariant every done, traveler in travelers {
      traveler.is_ready(cast[done], period.end())
        and @accounts_for(
          origins[done],
          traveler,
          new_town,
          cast[done],
          diaries[done],
          period,
          is_change,
        )
    }

    (traveler, diary) = match origins[i] {
      some(origin) => @resume(origin, new_town, person, period, is_change)
      none => begin(new_town, person, period, random.new(seeds.next()))
    } catch Problem(problem) {
      fail CharacterError { character: person.name, problem }
    }

    travelers.push(traveler)
    diaries.push(diary)
  }

  if take town is some(given) { @town = given }
  if take characters is some(given) { @characters = given }
  @days = period.after
  @travelers = travelers
  rng = seeds
  with_occupancy(@town, diaries)
}

// Carries on a copy of the traveler at this position, since a later one may yet be refused.
fn Run.resume(
  self,
  origin: Size,
  town: Town,
  person: Character,
  period: Period,
  is_change: Bool,
) -> (Traveler, Diary) {
  proved require origin < @travelers.size and period.first == @days
  proved require is_change or person == @characters[origin]
  claim if fails ChangeError(e) { e is :too_late(_, _, _) }
  claim if succeeds { result.0.is_ready(person, period.end()) }
  claim if succeeds {
    @has_resumed(origin, result.0, town, person, result.1, period, is_change)
  }

  var traveler = copy @travelers[origin]
  if is_change { traveler.adapt(@characters[origin], person, period.start()) }
  old_times = TripTimes { town: @town, pace: @characters[origin].pace }
  diary = traveler.carry_on(town, person, period, old_times)
  (traveler, diary)
}

// Whether there's a diary for each character, and each place's totals are the ones in those.
spec fn Run.is_summed_up_by(self, routines: Routines) -> Bool {
  routines.diaries.size == @characters.size
    and routines.occupancy.size == @town.places.size
    and every place, total in routines.occupancy {
      adds_up(total, routines.diaries, place) and is_peak(total.peak, routines.diaries, place)
    }
}

spec fn Run.differs_from(self, before: Run) -> Bool {
  @town != before.town or @characters != before.characters
}

// Whether this is a true diary of the days since, for the character at this position.
spec fn Run.follows_on(self, before: Run, i: Int, diary: Diary) -> Bool {
  person = @characters.get(i) else return false
  is_change = @differs_from(before)
  origin = if is_change { position_of(before.characters, person.name) } else { some(i) }
  before.days < @days
    and before.accounts_for(
      origin,
      @travelers[i],
      @town,
      person,
      diary,
      Period { first: before.days, after: @days },
      is_change,
    )
}

// Whether a traveler and its diary come rightly from the one at this `origin`, or are a newcomer's
// if there's none.
spec fn Run.accounts_for(
  self,
  origin: Int?,
  traveler: Traveler,
  town: Town,
  person: Character,
  diary: Diary,
  period: Period,
  is_change: Bool,
) -> Bool {
  position = origin else return has_arrived(traveler, town, person, diary, period)
  @has_resumed(position, traveler, town, person, diary, period, is_change)
}

spec fn has_arrived(
  traveler: Traveler,
  town: Town,
  person: Character,
  diary: Diary,
  period: Period,
) -> Bool {
  has_all_it_needs(town, person)
    and follows_rules(town, person, diary, period.start(), period.end())
    and traveler.has_begun(town, person, diary, period)
}

// Only a change renumbers a plan, or lets anyone pass over a commitment.
spec fn Run.has_resumed(
  self,
  origin: Int,
  after: Traveler,
  town: Town,
  person: Character,
  diary: Diary,
  period: Period,
  is_change: Bool,
) -> Bool {
  before = @travelers.get(origin) else return false
  has_all_it_needs(town, person)
    and after.has_carried_on(town, person, diary, period, TripTimes {
      town: @town,
      pace: @characters[origin].pace,
    })
    and if is_change {
      after.is_adapted_from(before, period.start())
        and after.keeps_plan_of(before, @characters[origin], person)
    } else {
      after.is_unchanged_from(before)
    }
}
