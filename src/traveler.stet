// Grows one character's diary, a step at a time.

part proofs/traveler

import random { Rng }
import ./agenda {
  Appointment, agenda_for, can_be_kept, in_order, is_complete, is_genuine, reaches_next,
}
import ./character { Character, Need, Problem, from_the_first }
import ./choices {
  follows_roll, goes_out_no_sooner, goes_out_when_due, is_within_patience, meets, must_go_out,
  puts_off_choosing_rightly, waits_only_if_it_must, waits_when_it_can,
}
import ./diary { Diary, Entry, is_in_order, outing_in }
import ./habits { Habits }
import ./hours { Day, Period, minutes_per_day }
import ./repertoire { next_roll }
import ./rules {
  follows_rules, has_all_it_needs, heeds, heeds_next_commitment, is_impossible, is_labeled_truly,
  stays_on_for_outings, suits_need, takes_travel_time,
}
import ./situation { Situation, Step, first_step }
import ./town { PlaceId, Town }
import ./urge { Urge }

pub type DayCount = Day where it >= 1

pub fn grow_diary(town: Town, character: Character, days: DayCount, take rng: Rng) -> Diary
    fails Problem {
  claim if succeeds { follows_rules(town, character, result, days * 1440) }
  claim if succeeds { has_all_it_needs(town, character) }
  claim if fails { is_impossible(town, character, 0, from_the_first) }

  home = town.find(character.home) else fail Problem.unknown_place(character.home)
  refuse_unserved(town, character.needs)
  agenda = agenda_for(town, character.commitments, Period { first: 0, after: days }, from_the_first)
  diary = live(town, character, home, agenda, days * minutes_per_day, Habits.new(character, rng))
  proof is_in_order(diary)
  prove every entry in diary.entries {
    heeds_next_commitment(town, character, entry, from_the_first)
  } by {
    next_appointment_is_enough(town, character, agenda, days, entry)
  }

  diary
}

fn live(
  town: Town,
  character: Character,
  home: PlaceId,
  agenda: [Appointment],
  end: Int,
  take habits: Habits,
) -> Diary {
  proved require end > 0 and can_be_kept(town, agenda, 0)
  proved require town.is_named(home, character.home)
  proved require every each in agenda {
    is_genuine(town, each, character.commitments, from_the_first)
  }

  proved require habits.repertoire.is_of(character.curiosity, [])
  proved require habits.urges.size == character.needs.size
  proved require every index, urge in habits.urges {
    urge.met <= 0 and urge.builds_over(character.needs[index].interval)
  }

  claim result.end() == end and stays_on_for_outings(town, result)
  claim every entry in result.entries { is_sound(town, character, agenda, entry, end) }

  var step = first_step(town, home, agenda.get(0)), kept = 0
  proof in_order(town, agenda, 0)
  var diary = Diary.new(step.place, step.activity, min(step.until, end))
  while step.until < end {
    invariant if step.until < end { ends_with_stay(diary, step.place, step.until) }

    // Each step keeps the rules for the entries that it writes.
    invariant every entry in diary.entries { is_sound(town, character, agenda, entry, end) }
    invariant stays_on_for_outings(town, diary) and step.activity is not :staying_on
    invariant is_between(
      town,
      agenda,
      kept + if step.activity is :commitment(_) { 1 } else { 0 },
      step,
    )
    invariant if step.until < end {
      habits.repertoire.is_of(character.curiosity, diary.outings())
    }

    invariant if step.until < end { awaits_record(habits.urges, character, diary, step) }
    decreases end - step.until

    habits.record(character, step)
    proof is_in_order(diary)
    if step.activity is :commitment(_) { kept += 1 }
    situation = Situation {
      town,
      home,
      here: step.place,
      now: step.until,
      next: agenda.get(kept),
      patience: character.patience,
      is_after_outing: step.activity is :outing(_),
    }

    step = next_step(edit habits, character, proof_only(diary), situation)
    spec last = diary.last()
    write_step(edit diary, situation, step, end)
    prove every entry in diary.entries { is_sound(town, character, agenda, entry, end) } by {
      step_is_sound(character, agenda, kept, situation, step, last, entry, end)
    }
  }

  diary
}

// A misspelled purpose would otherwise be a need that's silently never met.
fn refuse_unserved(town: Town, needs: [Need]) {
  for need in needs {
    if town.serving(need.purpose).is_empty() { fail Problem.unserved_need(need.purpose) }
  }
}

// Commitments come first and needs second. Any other time passes until one of those calls.
fn next_step(
  edit habits: Habits,
  character: Character,
  so_far: ProofOnly<Diary>,
  situation: Situation,
) -> Step {
  proved require habits.repertoire.is_of(character.curiosity, so_far.outings())
  proved require are_up_to_date(habits.urges, character, so_far)
  proved require situation.patience == character.patience
  proved require situation.is_after_outing == (so_far.last().kind is :stay(_, :outing(_)))
  claim if situation.is_on_time() { situation.allows(character.needs, result) }
  claim follows_roll(
    character,
    so_far,
    situation.on_choosing(result),
    next_roll(old habits.rng),
    result,
  )
  claim goes_out_when_due(character, so_far, situation, result)
  claim waits_when_it_can(character, so_far, situation, result)
  claim goes_out_no_sooner(character, so_far, situation.on_choosing(result), result)
  claim puts_off_choosing_rightly(character, so_far, situation, result)
  claim is_within_patience(character.needs, situation, result)
  claim if situation.is_on_time() { waits_only_if_it_must(situation, result) }
  claim identical(habits.urges, old habits.urges)
  claim habits.repertoire.is_of(
    character.curiosity,
    so_far.outings() + outing_in(:stay(result.place, result.activity)),
  )

  needs = character.needs
  if situation.duty() is some(duty) { return duty }

  if habits.choose_outing(needs, situation) is some(outing) { return outing }

  // The wait and its outing are one step, so that nothing can come between them.
  if situation.is_out() and habits.can_leave_soon(needs, situation) {
    later = Situation { ..situation, now: habits.next_outing_time(needs, situation) }
    proof overdue_is_ready(habits, character, so_far, situation, situation)

    // This rules out the panic.
    prove habits.wants_out(needs, later, later.now)
    outing = habits.choose_outing(needs, later) else panic("an outing fits by then")
    return Step { ..outing, delay: later.now - situation.now + outing.delay, chosen_at: later.now }
  }

  pause = situation.pause()
  paused = Situation { ..situation, here: pause.place, now: pause.until }

  // The caller's travel times may make the way home quicker from there than from here.
  if pause.activity is :waiting and paused.pause().activity is :at_home { return pause }

  Step { ..pause, until: min(habits.next_outing_time(needs, paused), paused.leave_by(pause.place)) }
}

// Whatever falls after `end` is left out.
fn write_step(edit diary: Diary, situation: Situation, step: Step, end: Int) {
  proved require ends_with_stay(diary, situation.here, situation.now) and situation.now < end
  proved require step.delay == 0 or (step.delay > 0 and step.activity is :outing(_))
  proved require situation.stay_start(step) < step.until
  proved require situation.may_stay_until(situation.now + step.delay)
  proved require situation.is_after_outing == (diary.last().kind is :stay(_, :outing(_)))
  proved require diary.last().kind is not :stay(_, :staying_on) and step.activity is not :staying_on
  proved require stays_on_for_outings(situation.town, diary)
  claim stays_on_for_outings(situation.town, diary)
  claim diary.end() == min(step.until, end)
  claim if step.until < end { ends_with_stay(diary, step.place, step.until) }
  claim if step.until < end {
    diary.outings() == (old diary).outings() + outing_in(:stay(step.place, step.activity))
  }

  claim if step.until < end { diary.last().kind == :stay(step.place, step.activity) }
  claim every earlier in (old diary).entries {
    diary.entries.has(earlier)
      or earlier.kind == :stay(step.place, step.activity)
      or earlier.kind is :stay(_, :at_home | :waiting | :staying_on)
  }

  claim every entry in diary.entries {
    (old diary).entries.has(entry) or records(entry, (old diary).last(), situation, step, end)
  }

  leaving = situation.now + step.delay
  arrival = situation.arrival_at(step.place) + step.delay
  if step.delay > 0 {
    diary.add(:stay(situation.here, situation.idle_activity()), min(leaving, end))
  }

  if step.place != situation.here and leaving < end {
    diary.add(:trip(situation.here, step.place), min(arrival, end))
  }

  if arrival < end {
    diary.add(:stay(step.place, step.activity), min(step.until, end))
  }
}
