// Checks the rules in NOTES.md a minute at a time, without the package's own arithmetic.

import random { Rng }
import routines { Character, CharacterError, Diary, Entry, Occupancy, PlaceId, Run }
import ./helpers { diary_of, routines_of }
import ./model
import ./plans { Plans, has_clash_from, without_clashes }
import ./worlds { World, calendar, id_of, make_pace, make_world }

const days = 3
const end = days * 1440

fn has_clash(world: World, person: Character) -> Bool { has_clash_from(world, person, 0, days) }

fn check_continuity(world: World, person: Character, diary: Diary) {
  :stay(first_place, _) = diary.entries[0].kind else panic("a diary begins with a stay")
  var now = 0, here = first_place, has_stayed = false
  for entry in diary.entries {
    expect entry.start == now and entry.end > now
    match entry.kind {
      :stay(place, _) => expect place == here
      :trip(from, to) => {
        expect has_stayed
          and from == here
          and entry.end == min(end, now + world.trip(person.pace, from, to))
        here = to
      }
    }

    has_stayed = entry.kind is :stay(_, _)
    now = entry.end
  }

  expect now == end
}

fn check_commitments(person: Character, diary: Diary) {
  for index, commitment in person.commitments {
    for minute, is_due in calendar(commitment.hours, days) {
      is_there = diary.at(minute)?.kind == :stay(id_of(commitment.place), :commitment(index))
      expect is_there == is_due
    }
  }
}

fn check_stays(world: World, person: Character, diary: Diary) {
  open = world.town.places.map(place => place.open.map(hours => calendar(hours, days)))
  for entry in diary.entries {
    :stay(place, activity) = entry.kind else continue
    match activity {
      :at_home => expect place == id_of(person.home)
      :waiting | :commitment(_) => expect person.commitments.any(each => id_of(each.place) == place)
      :staying_on => expect place != id_of(person.home)
      :finishing => panic("only a change leaves someone finishing")
      :outing(index) => {
        need = person.needs[index]
        expect world.town.places[place].purposes.has(need.purpose)
        expect entry.end == min(end, entry.start + need.duration)
        for minute in entry.start..entry.end { expect open[place].any(covered => covered[minute]) }
      }
    }
  }
}

fn check_staying_on(world: World, person: Character, diary: Diary) {
  plans = Plans.new(world, person, days)
  for i, entry in diary.entries {
    :stay(place, :staying_on) = entry.kind else continue
    expect plans.duty_from(entry.start)?.place != place
    expect diary.entries[i - 1].kind is :stay(_, :commitment(_))
      or (diary.entries[i - 1].kind is :stay(_, :outing(_))
        and plans.is_open(place, entry.start, entry.end))
    if diary.entries[i + 1..].first_where(later => later.kind is :stay(_, _)) is some(next) {
      expect next.kind is :stay(_, :outing(_))
    }
  }
}

// The minutes at which a character chooses to pass the time, and where it is then.
// Someone who has made a trip to do that is bound to stay a little while.
fn idle_moments(diary: Diary) -> List<(Int, PlaceId)> {
  var moments = List<(Int, PlaceId)>()
  for i, entry in diary.entries {
    :stay(place, activity) = entry.kind else continue
    if activity is not (:at_home | :waiting | :staying_on) { continue }

    var least_stay = if i == 0 { 1 } else { 0 }
    if i > 0 and diary.entries[i - 1].kind is :trip(from, _) {
      moments.push((diary.entries[i - 1].start, from))
      least_stay = if activity is :at_home { 20 } else { 1 }
    }

    for minute in entry.start + least_stay..entry.end { moments.push((minute, place)) }
  }

  moments
}

// When the diary last shows a need being met, up to this minute.
fn last_met(person: Character, diary: Diary, need: Int, minute: Int) -> Int? {
  diary.entries.last_where(entry => {
    entry.end <= minute and match entry.kind {
      :stay(_, :outing(chosen)) => chosen == need
      :stay(_, :commitment(kept)) => person.commitments[kept].meets.has(person.needs[need].purpose)
      else => false
    }
  })?.end
}

// Whether someone who is idle at this minute is waiting to leave for an outing, which begins within
// its patience of the soonest that it could have left for when the wait began. The diary doesn't
// show which needs it was ready to act on, so any of them may have had that one.
fn is_about_to_go_out(plans: Plans, person: Character, diary: Diary, minute: Int) -> Bool {
  idle = diary.at(minute) else return false
  :stay(here, _) = idle.kind else return false
  stay = diary.entries.first_where(entry => entry.start >= idle.end and entry.kind is :stay(_, _))
  some(:stay(place, :outing(index))) = stay?.kind else return false
  for began in reverse idle.start..=minute {
    for rival in person.needs {
      ways = plans.places_to_wait_for(person.needs[index], [rival], here, began)
      if ways.has((place, idle.end)) { return true }
    }
  }

  false
}

// Whatever the random numbers were, a need falls due within five quarters of its interval. The
// diary has two days more than is checked, to show what the last wait was for.
fn check_goes_out_when_it_can(world: World, person: Character, diary: Diary) {
  plans = Plans.new(world, person, days)
  for (minute, here) in idle_moments(diary).filter(moment => moment.0 < end) {
    for index, need in person.needs {
      waited = minute - (last_met(person, diary, index, minute) else 0)
      thirds = if here == id_of(person.home) { 3 } else { 2 }
      if 12 * waited >= thirds * 5 * need.interval {
        expect plans.places_for(need, here, minute).is_empty()
          or is_about_to_go_out(plans, person, diary, minute)
      }
    }
  }
}

// Nor does it fall due in less than three quarters. Each outing also has to fit as a whole, even
// one that the diary's end cuts short.
fn check_goes_out_only_when_it_should(world: World, person: Character, diary: Diary) {
  plans = Plans.new(world, person, days)
  for i, entry in diary.entries {
    :stay(place, :outing(index)) = entry.kind else continue
    (left_at, from) = match diary.entries[i - 1].kind {
      :trip(origin, _) => (diary.entries[i - 1].start, origin)
      :stay(_, _) => (entry.start, place)
    }

    need = person.needs[index]
    expect plans.places_for(need, from, left_at).has(place)
    if last_met(person, diary, index, left_at) is some(met) {
      thirds = if from == id_of(person.home) { 3 } else { 2 }
      expect 12 * (left_at - met) >= thirds * 3 * need.interval
    }
  }
}

fn is_at(diary: Diary, minute: Int, place: Int) -> Bool {
  diary.at(minute)?.kind is some(:stay(here, _)) and here == place
}

fn count_heads(diaries: [Diary], place: Int, from: Int = 0, until: Int = end) -> Occupancy {
  var total = Occupancy {}
  for minute in from..until {
    present = diaries.count(diary => is_at(diary, minute, place))
    total.minutes += present
    total.minutes_by_hour[minute % 1440 / 60] += present
    total.peak = max(total.peak, present)
    total.visits += diaries.count(d => is_at(d, minute, place) and not is_at(d, minute - 1, place))
  }

  total
}

fn make_livable_world(edit rng: Rng) -> World { without_clashes(make_world(edit rng), days) }

test "the rules hold in made-up worlds, and only a real clash is refused" {
  set_time_limit(120s)
  var rng = random.new(each(0..150))
  world = make_world(edit rng)
  for person in world.characters.filter(person => has_clash(world, person)) {
    expect diary_of(world.town, person, days) fails CharacterError { problem: :clash(_, _, _), .. }
  }

  people = without_clashes(world, days).characters
  grown = routines_of(world.town, people, days)
  expect grown.diaries.size == people.size
  for i, diary in grown.diaries {
    check_continuity(world, people[i], diary)
    check_commitments(people[i], diary)
    check_stays(world, people[i], diary)
    check_staying_on(world, people[i], diary)
  }

  expect grown.occupancy
    == List.filled_by(world.town.places.size, place => count_heads(grown.diaries, place))
}

test "in made-up worlds, characters go out when they can, and not before they need to" {
  set_time_limit(120s)
  var rng = random.new(each(0..150))
  world = make_livable_world(edit rng)
  longer = routines_of(world.town, world.characters, days + 2, seed: 2).diaries
  for i, diary in routines_of(world.town, world.characters, days, seed: 2).diaries {
    check_goes_out_when_it_can(world, world.characters[i], longer[i])
    check_goes_out_only_when_it_should(world, world.characters[i], diary)
  }
}

test "in made-up worlds, every minute is the one that the plain model gives" {
  set_time_limit(120s)
  seed = each(0..300)
  var rng = random.new(seed)
  world = make_livable_world(edit rng)

  var seeds = random.new(seed)
  for i, diary in routines_of(world.town, world.characters, days, seed).diaries {
    minutes = model.live(world, world.characters[i], days, random.new(seeds.next()))
    for minute, kind in minutes {
      expect (minute, diary.at(minute)?.kind) == (minute, some(kind))
    }
  }
}

test "the made-up worlds have plenty of clashes, outings and waits" {
  var clashes = 0, entries = List<Entry>()
  for seed in 0..150 {
    var rng = random.new(seed)
    world = make_world(edit rng)
    people = without_clashes(world, days).characters
    clashes += world.characters.size - people.size
    for diary in routines_of(world.town, people, days).diaries { entries.extend(diary.entries) }
  }

  expect clashes > 100
  expect entries.count(entry => entry.kind is :stay(_, :outing(_))) > 1000
  expect entries.count(entry => entry.kind is :stay(_, :commitment(_))) > 300
  expect entries.count(entry => entry.kind is :stay(_, :waiting)) > 20
  expect entries.count(entry => entry.kind is :stay(_, :staying_on)) > 20
}

test "a run repeats, and more days or more characters don't change what had happened" {
  set_time_limit(120s)
  var rng = random.new(each(0..50))
  world = make_livable_world(edit rng)
  short = routines_of(world.town, world.characters, days, seed: 5)
  expect routines_of(world.town, world.characters, days, seed: 5) == short

  long = routines_of(world.town, world.characters + world.characters, days + 9, seed: 5)
  for i, diary in short.diaries {
    begun = long.diaries[i].entries.filter(entry => entry.start < end)
    expect diary.entries == begun.map(entry => Entry { ..entry, end: min(entry.end, end) })
  }
}

test "a diary is the same whatever paces the others have" {
  set_time_limit(120s)
  var rng = random.new(each(0..50))
  world = make_livable_world(edit rng)
  for i, diary in routines_of(world.town, world.characters, days, seed: 5).diaries {
    var cast = copy world.characters
    for j, person in world.characters {
      other = Character { ..person, pace: make_pace(edit rng) }
      if j != i and not has_clash(world, other) { cast[j] = other }
    }

    expect routines_of(world.town, cast, days, seed: 5).diaries[i] == diary
  }
}

fn trimmed(diary: Diary, from: Int, until: Int) -> List<Entry> {
  diary.entries
    .filter(entry => entry.end > from and entry.start < until)
    .map(entry => Entry { ..entry, start: max(entry.start, from), end: min(entry.end, until) })
}

test "however a run is cut up, its diaries are those of one unbroken run" {
  set_time_limit(120s)
  var rng = random.new(each(0..300))
  world = make_livable_world(edit rng)
  whole = routines_of(world.town, world.characters, 12, seed: 5).diaries

  var seeds = random.new(5)
  var (kept, part) = Run.start(world.town, world.characters, 1, edit seeds)
  var from = 0
  loop {
    until = kept.days * 1440
    expect part.diaries.map(diary => diary.entries)
      == whole.map(diary => trimmed(diary, from, until))
    for place, total in part.occupancy {
      expect total == count_heads(part.diaries, place, from, until)
    }

    if kept.days >= 10 { break }
    from = until
    part = kept.carry_on(max(rng.between(0, 3), 1), edit seeds)
  }
}
