// Grows one character's diary, a step at a time.

part proofs/traveler

import random { Rng }
import ./agenda {
  Appointment, agenda_for, can_be_kept, in_order, is_complete, is_genuine, reaches_next,
}
import ./change { ChangeError }
import ./character { Character, Need, Problem, from_the_first }
import ./choices {
  Story, follows_roll, goes_out_no_sooner, goes_out_when_due, is_within_patience, meets,
  must_go_out, puts_off_choosing_rightly, waits_only_if_it_must, waits_when_it_can,
}
import ./diary { Diary, Entry, is_in_order, outing_in }
import ./habits { Habits }
import ./hours { Day, Period }
import ./repertoire { next_roll }
import ./rules {
  follows_rules, has_all_it_needs, heeds, heeds_next_commitment, is_impossible, is_labeled_truly,
  stays_on_for_outings, suits_need, takes_travel_time, unending,
}
import ./situation { Situation, Step, first_step }
import ./town { PlaceId, Town }
import ./urge { Urge }

pub type DayCount = Day where it >= 1

// All that's kept of a character's past when its diary ends.
pub type Traveler {
  // The whole entries from the diary's last minute on, which are what it has set about.
  plan: Diary,
  // The plan's last step. The habits are as they will be when that's over.
  step: Step,
  habits: Habits,
  // Since the latest change, it passes over the occurrences of commitments that begin before this.
  bound_from: Int = from_the_first,
}

// Begins a character's life, and returns its first diary.
pub fn begin(town: Town, character: Character, period: Period, take rng: Rng) -> (Traveler, Diary)
    fails Problem {
  claim if succeeds {
    follows_rules(town, character, result.1, period.start(), period.end())
  }

  claim if succeeds { has_all_it_needs(town, character) }
  claim if fails {
    is_impossible(town, character, period.start(), from_the_first)
  }

  (home, agenda) = settle(town, character, period, from_the_first)
  step = first_step(town, home, agenda.get(0), period.start())
  plan = Diary.new(step.place, step.activity, step.until, period.start())
  var habits = Habits.new(character, period.start(), rng)
  spec story = Story {
    diary: plan,
    since: period.start(),
    earlier_outings: [],
    urges: habits.urges,
  }

  habits.record(character, step)

  var traveler = Traveler { plan, step, habits }
  kept = if step.activity is :commitment(_) { 1 } else { 0 }
  traveler.live(town, character, home, agenda, kept, period.end(), proof_only(story))
  diary = traveler.hand_over(period)
  (traveler, diary)
}

// Readies the traveler for a change that comes at this midnight.
internal fn Traveler.adapt(edit self, before: Character, after: Character, midnight: Int) {
  @habits.adapt(before.needs, after, midnight)
  @bound_from = if @step.activity is :commitment(_) { @step.until } else { midnight }
}

// Returns the diary for the period that comes straight after its last.
internal fn Traveler.carry_on(
  edit self,
  town: Town,
  character: Character,
  period: Period,
) -> Diary {
  (home, agenda) = settle(town, character, period, @bound_from)
  kept = if agenda.get(0) is some(first) and @is_keeping(first) { 1 } else { 0 }
  if agenda.get(kept) is some(next)
      and @step.until + town.minutes_between(@step.place, next.place) > next.start {
    fail ChangeError.too_late(character.name, next.commitment, next.start)
  }

  spec story = Story { diary: @plan, since: @step.until, earlier_outings: [], urges: @habits.urges }
  @live(town, character, home, agenda, kept, period.end(), proof_only(story))
  @hand_over(period)
}

// Returns the character's home and its appointments, unless its plans are impossible.
fn settle(
  town: Town,
  character: Character,
  period: Period,
  bound_from: Int,
) -> (PlaceId, List<Appointment>) {
  home = town.find(character.home) else fail Problem.unknown_place(character.home)
  refuse_unserved(town, character.needs)
  (home, agenda_for(town, character.commitments, period, bound_from))
}

// Whether the plan has this appointment already.
fn Traveler.is_keeping(self, appointment: Appointment) -> Bool {
  last = @plan.last()
  last.kind == :stay(appointment.place, :commitment(appointment.commitment))
    and last.start <= appointment.start
    and appointment.end <= last.end
}

// Adds whole steps to the plan until it reaches `end`. It has kept the first appointments already.
fn Traveler.live(
  edit self,
  town: Town,
  character: Character,
  home: PlaceId,
  agenda: [Appointment],
  already_kept: Int,
  end: Int,
  story: ProofOnly<Story>,
) {
  var kept = already_kept
  while @step.until < end {
    decreases end - @step.until

    situation = Situation {
      town,
      home,
      here: @step.place,
      now: @step.until,
      next: agenda.get(kept),
      patience: character.patience,
      is_after_outing: @step.activity is :outing(_),
    }

    @step = next_step(
      edit @habits,
      character,
      proof_only(Story { ..story, diary: @plan }),
      situation,
      end,
    )
    write_step(edit @plan, situation, @step)
    @habits.record(character, @step)
    if @step.activity is :commitment(_) { kept += 1 }
  }
}

// Returns the period's diary, and keeps only the entries that the next one may need.
fn Traveler.hand_over(edit self, period: Period) -> Diary {
  rest = @plan.onward(period.end() - 1)
  var diary = replace(edit @plan, rest)
  diary.trim(period.start(), period.end())
  diary
}

// A misspelled purpose would otherwise be a need that's silently never met.
fn refuse_unserved(town: Town, needs: [Need]) {
  for need in needs {
    if town.serving(need.purpose).is_empty() { fail Problem.unserved_need(need.purpose) }
  }
}

// Commitments come first and needs second. Any other time passes until one of those calls.
fn next_step(
  edit habits: Habits,
  character: Character,
  so_far: ProofOnly<Story>,
  situation: Situation,
  end: Int,
) -> Step {
  proved require habits.repertoire.is_of(character.curiosity, so_far.outings())
  proved require are_up_to_date(habits.urges, character, so_far)
  proved require situation.patience == character.patience
  proved require situation.is_after_outing == (so_far.diary.last().kind is :stay(_, :outing(_)))
  claim if situation.is_on_time() { situation.allows(character.needs, result) }
  claim follows_roll(
    character,
    so_far,
    situation.on_choosing(result),
    next_roll(old habits.rng),
    result,
  )
  claim goes_out_when_due(character, so_far, situation, result)
  claim waits_when_it_can(character, so_far, situation, result)
  claim goes_out_no_sooner(character, so_far, situation.on_choosing(result), result)
  claim puts_off_choosing_rightly(character, so_far, situation, result)
  claim is_within_patience(character.needs, situation, result)
  claim if situation.is_on_time() { waits_only_if_it_must(situation, result) }
  claim identical(habits.urges, old habits.urges)
  claim habits.repertoire.is_of(
    character.curiosity,
    so_far.outings() + outing_in(:stay(result.place, result.activity)),
  )

  needs = character.needs
  if situation.duty() is some(duty) { return duty }

  if habits.choose_outing(needs, situation) is some(outing) { return outing }

  // The wait and its outing are one step, so that nothing can come between them.
  if situation.is_out() and habits.can_leave_soon(needs, situation) {
    later = Situation { ..situation, now: habits.next_outing_time(needs, situation) }
    proof overdue_is_ready(habits, character, so_far, situation, situation)

    // This rules out the panic.
    prove habits.wants_out(needs, later, later.now)
    outing = habits.choose_outing(needs, later) else panic("an outing fits by then")
    return Step { ..outing, delay: later.now - situation.now + outing.delay, chosen_at: later.now }
  }

  pause = situation.pause()
  paused = Situation { ..situation, here: pause.place, now: pause.until }

  // The caller's travel times may make the way home quicker from there than from here.
  if pause.activity is :waiting and paused.pause().activity is :at_home { return pause }

  // It decides afresh in the diary's last minute. That changes nothing, but it means that the step
  // which passes the end has no time in it that a change of town could put to better use.
  latest = min(paused.leave_by(pause.place), max(pause.until, end - 1))
  Step { ..pause, until: min(habits.next_outing_time(needs, paused), latest) }
}

fn write_step(edit diary: Diary, situation: Situation, step: Step) {
  proved require ends_with_stay(diary, situation.here, situation.now)
  proved require step.delay == 0 or (step.delay > 0 and step.activity is :outing(_))
  proved require situation.stay_start(step) < step.until
  proved require situation.may_stay_until(situation.now + step.delay)
  proved require situation.is_after_outing == (diary.last().kind is :stay(_, :outing(_)))
  proved require diary.last().kind is not :stay(_, :staying_on) and step.activity is not :staying_on
  proved require stays_on_for_outings(situation.town, diary)
  claim stays_on_for_outings(situation.town, diary)
  claim diary.end() == step.until and diary.last().kind == :stay(step.place, step.activity)
  claim diary.outings() == (old diary).outings() + outing_in(:stay(step.place, step.activity))
  claim every earlier in (old diary).entries {
    diary.entries.has(earlier)
      or earlier.kind == :stay(step.place, step.activity)
      or earlier.kind is :stay(_, :at_home | :waiting | :staying_on)
  }

  claim every entry in diary.entries {
    (old diary).entries.has(entry) or records(entry, (old diary).last(), situation, step, unending)
  }

  if step.delay > 0 {
    diary.add(:stay(situation.here, situation.idle_activity()), situation.now + step.delay)
  }

  if step.place != situation.here {
    diary.add(:trip(situation.here, step.place), situation.arrival_at(step.place) + step.delay)
  }

  diary.add(:stay(step.place, step.activity), step.until)
}
