// Compares runs with the plain model, in made-up worlds that change at most of their joins.

import random { Rng }
import routines { ChangeError, Character, CharacterError, Commitment, Diary, Hours, Kind, Run }
import ./model { Life }
import ./plans { has_clash_from, without_clashes }
import ./worlds { World, change_world, make_empty_world, make_pace, make_world }

const days = 8

// The run and its model, which each take numbers from a generator of their own.
data Trial {
  world: World,
  run: Run,
  lives: List<Life> = [],
  run_seeds: Rng,
  model_seeds: Rng,
  // What came up, so that a test can see that the worlds are awkward enough.
  seen: List<Text> = [],
}

fn Trial.new(edit rng: Rng) -> Trial {
  var world = make_world(edit rng), seeds = random.new(rng.next())
  world.characters = []
  (run, _) = Run.start(world.town, [], 1, edit seeds)
  Trial { world, run, run_seeds: seeds, model_seeds: seeds }
}

fn kinds(diary: Diary) -> List<Kind> {
  diary.entries.flat_map(entry => List.filled(entry.end - entry.start, entry.kind))
}

// Returns the model of someone in the next world, or none if its commitments clash.
fn Trial.life_in(self, next: World, person: Character, until: Int, edit seeds: Rng) -> Life? {
  midnight = @run.days * 1440
  var life = match @lives.first_where(life => life.person.name == person.name) {
    some(known) => known
    none => Life.new(next, person, midnight, days, random.new(seeds.next()))
  }

  if life.born < midnight { life.change(next, person, midnight, days) }
  if has_clash_from(next, person, midnight, until, life.bound_from) { none } else { life }
}

fn Trial.carry_on(edit self, next: World, count: Int) {
  (from, until) = (@run.days, @run.days + count)
  var seeds = copy @model_seeds, lives = List<Life>()
  for person in next.characters {
    life = @life_in(next, person, until, edit seeds) else {
      expect @run.carry_on(
        count,
        edit @run_seeds,
        next.town,
        next.characters,
      ) fails CharacterError { problem: :clash(_, _, _), .. }
      return @seen.push("clash")
    }

    if life.born < from * 1440 and life.missed_duty() is some(duty) {
      _ = @run.carry_on(count, edit @run_seeds, next.town, next.characters) catch ChangeError(e) {
        expect e == :too_late(person.name, duty.commitment, duty.minute)
        return @seen.push("too late")
      }

      panic("{person.name} should be too late")
    }

    lives.push(life)
  }

  diaries = @run.carry_on(count, edit @run_seeds, next.town, next.characters).diaries
  expect diaries.size == lives.size
  for i, diary in diaries {
    expect diary.start() == from * 1440
    expect kinds(diary) == lives[i].minutes_between(from * 1440, until * 1440)
    if lives[i].born < from * 1440 {
      @seen.push(match diary.entries[0].kind {
        :trip(_, _) => "trip"
        :stay(_, activity) => "{activity}".cut('(').0
      })
    }
  }

  @seen.grow_by(lives.count(life => life.hurried_trips > 0), "hurried")
  @world = next
  @lives = lives
  @model_seeds = seeds
}

// Someone has to be somewhere soon after the midnight, and may well be late.
fn add_early_errand(edit world: World, day: Int, edit rng: Rng) {
  if world.characters.is_empty() { return }
  from = rng.below(10) * 10
  errand = Commitment {
    place: "{rng.below(world.town.places.size)}",
    hours: Hours.once(day, from, from + 30),
  }

  world.characters[0].commitments.push(errand)
}

fn try_world(seed: Int) -> List<Text> {
  var rng = random.new(seed)
  var trial = Trial.new(edit rng)
  for _ in 0..12 {
    count = max(rng.below(3), 1)
    if trial.run.days + count > days { break }

    var next = change_world(trial.world, edit rng), spare = random.new(0)
    if rng.chance(0.3) { add_early_errand(edit next, trial.run.days, edit rng) }

    // Most clashes are taken out, or few changes would be accepted.
    if rng.chance(0.9) {
      next.characters =
        next.characters.filter(person => trial.life_in(next, person, days, edit spare) is not none)
    }

    trial.carry_on(next, count)
  }

  trial.seen
}

test "across changes, every minute and every refusal is the one that the plain model gives" {
  set_time_limit(120s)
  _ = try_world(each(0..600))
}

test "some changes are refused, and the others come before every kind of entry" {
  set_time_limit(120s)
  seen = List.filled_by(150, seed => try_world(seed)).flat_map(kinds => kinds)
  for what in ["trip", "at_home", "outing", "commitment"] {
    expect seen.count(each => each == what) > 100
  }

  for what in ["waiting", "staying_on", "finishing", "clash", "too late", "hurried"] {
    expect seen.count(each => each == what) > 5
  }
}

test "a new town and new paces make nobody late, so long as a fresh run would accept them" {
  set_time_limit(120s)
  var rng = random.new(each(0..300))
  world = make_world(edit rng)
  var people = without_clashes(world, days).characters
  for i in 0..people.size { people[i].name = "{i}" }

  var (run, _) = Run.start(world.town, people, 1, edit rng)
  while run.days < days {
    next = make_empty_world(world.town.places.size, edit rng)
    cast = run.characters.map(person => Character { ..person, pace: make_pace(edit rng) })
    if cast.any(person => has_clash_from(next, person, 0, days)) {
      _ = run.carry_on(1, edit rng)
    } else {
      expect run.carry_on(1, edit rng, next.town, cast).diaries.size == cast.size
    }
  }
}
