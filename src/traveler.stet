// Grows one character's diary, a step at a time.

part proofs/traveler

import random { Rng }
import ./agenda { Appointment, agenda_for, can_be_kept, is_complete, is_genuine }
import ./agenda { has_minute, reaches_next }
import ./character { Character, Need, Problem }
import ./diary { Diary, Entry, is_in_order, outing_in }
import ./habits { Habits }
import ./hours { Day, minutes_per_day }
import ./repertoire {
  calls_for_exploring, count_distinct, is_roll_to_explore, next_roll, visit_is_remembered,
}
import ./rules { heeds, heeds_next_commitment, is_next }
import ./rules {
  follows_rules, is_labeled_truly, misses_no_commitment, suits_need, takes_travel_time,
}
import ./situation { Situation, Step, first_step }
import ./town { PlaceId, Town }

pub type DayCount = Day where it >= 1

pub fn grow_diary(town: Town, character: Character, days: DayCount, take rng: Rng) -> Diary
    fails Problem {
  claim if succeeds { follows_rules(town, character, result, days * 1440) }

  home = town.find(character.home) else fail Problem.unknown_place(character.home)
  refuse_unserved(town, character.needs)
  agenda = agenda_for(town, character.commitments, days)
  diary = live(town, character, home, agenda, days * minutes_per_day, Habits.new(character, rng))
  proof is_in_order(diary)
  prove every entry in diary.entries { misses_no_commitment(town, character, entry) } by {
    agenda_is_enough(town, character, agenda, days, entry)
  }

  prove every entry in diary.entries { heeds_next_commitment(town, character, entry) } by {
    next_appointment_is_enough(town, character, agenda, days, entry)
  }

  diary
}

fn live(
  town: Town,
  character: Character,
  home: PlaceId,
  agenda: [Appointment],
  end: Int,
  take habits: Habits,
) -> Diary {
  proved require end > 0 and can_be_kept(town, agenda)
  proved require town.is_named(home, character.home)
  proved require every each in agenda { is_genuine(town, each, character.commitments) }
  proved require habits.repertoire.is_of(character.curiosity, [])
  claim result.end() == end
  claim every entry in result.entries { is_sound(town, character, agenda, entry, end) }

  var step = first_step(town, home, agenda.get(0)), kept = 0
  proof in_order(town, agenda)
  var diary = Diary.new(step.place, step.activity, min(step.until, end))
  while step.until < end {
    invariant if step.until < end { ends_with_stay(diary, step.place, step.until) }
    invariant every entry in diary.entries { is_sound(town, character, agenda, entry, end) }
    invariant is_between(
      town,
      agenda,
      kept + if step.activity is :commitment(_) { 1 } else { 0 },
      step,
    )
    invariant if step.until < end {
      habits.repertoire.is_of(character.curiosity, diary.outings())
    }

    decreases end - step.until

    habits.record(character, step)
    if step.activity is :commitment(_) { kept += 1 }
    situation = Situation { town, home, here: step.place, now: step.until, next: agenda.get(kept) }
    step = next_step(edit habits, character, proof_only(diary), situation)
    spec last = diary.last()
    write_step(edit diary, situation, step, end)
    prove every entry in diary.entries { is_sound(town, character, agenda, entry, end) } by {
      step_is_sound(character, agenda, kept, situation, step, last, entry, end)
    }
  }

  diary
}

// A misspelled purpose would otherwise be a need that's silently never met.
fn refuse_unserved(town: Town, needs: [Need]) {
  for need in needs {
    if town.serving(need.purpose).is_empty() { fail Problem.unserved_need(need.purpose) }
  }
}

// Commitments come first and needs second. Any other time passes until one of those calls.
fn next_step(
  edit habits: Habits,
  character: Character,
  so_far: ProofOnly<Diary>,
  situation: Situation,
) -> Step {
  proved require habits.repertoire.is_of(character.curiosity, so_far.outings())
  claim if situation.is_on_time() { situation.allows(character.needs, result) }
  claim follows_roll(character, so_far, situation, next_roll(old habits.rng), result)
  claim habits.repertoire.is_of(
    character.curiosity,
    so_far.outings() + outing_in(:stay(result.place, result.activity)),
  )

  needs = character.needs
  if situation.duty() is some(duty) { return duty }

  spec before = habits.repertoire
  if habits.choose_outing(needs, situation) is some(outing) {
    proof visit_is_remembered(
      before,
      habits.repertoire,
      character.curiosity,
      so_far.outings(),
      outing.place,
    )
    return outing
  }

  pause = situation.pause()
  paused = Situation { ..situation, here: pause.place, now: pause.until }
  Step { ..pause, until: min(habits.next_outing_time(needs, paused), paused.leave_by(pause.place)) }
}

// Whatever falls after `end` is left out.
fn write_step(edit diary: Diary, situation: Situation, step: Step, end: Int) {
  proved require ends_with_stay(diary, situation.here, situation.now) and situation.now < end
  proved require situation.now + situation.town.travel_time(situation.here, step.place) < step.until
  claim diary.end() == min(step.until, end)
  claim if step.until < end { ends_with_stay(diary, step.place, step.until) }
  claim if step.until < end {
    diary.outings() == (old diary).outings() + outing_in(:stay(step.place, step.activity))
  }

  claim every entry in diary.entries {
    (old diary).entries.has(entry) or records(entry, (old diary).last(), situation, step, end)
  }

  arrival = situation.arrival_at(step.place)
  if step.place != situation.here {
    diary.add(:trip(situation.here, step.place), min(arrival, end))
  }

  if arrival < end {
    diary.add(:stay(step.place, step.activity), min(step.until, end))
  }
}

// Whether an outing is to a new place just when the roll says so, given the character's curiosity
// and the number of different places that its diary has outings to.
spec fn follows_roll(
  character: Character,
  diary: Diary,
  situation: Situation,
  roll: u32,
  step: Step,
) -> Bool {
  :outing(index) = step.activity else return true
  need = character.needs.get(index) else return false
  known = diary.outings()
  known.has(step.place) != calls_for_exploring(
    any place: PlaceId { situation.will_do(need, place) and known.has(place) },
    any place: PlaceId { situation.will_do(need, place) and not known.has(place) },
    is_roll_to_explore(character.curiosity, count_distinct(known), roll),
  )
}
