// Grows one character's diary, a step at a time.

part proofs/traveler

import random { Rng }
import ./agenda { Appointment }
import ./change { ChangeError, are_carried_over, renumbered }
import ./character { Character, Need, Problem, from_the_first }
import ./choices {
  Story, follows_roll, goes_out_no_sooner, goes_out_when_due, is_overdue, is_reconsidered_by,
  is_within_patience, knows_soonest_stay, may_be_due, must_go_out, puts_off_choosing_rightly,
  waits_only_if_it_must, waits_when_it_can,
}
import ./diary { Diary, Entry, has_no_outing_after, is_in_order, leads_to, outing_in }
import ./habits { Habits }
import ./hours { Day, Period }
import ./repertoire { next_roll }
import ./rules {
  Outset, begins_with_stay, first_outset, follows_rules, has_all_it_needs, heeds,
  heeds_next_commitment, is_impossible, is_labeled_truly, is_numbered_truly, misses_no_commitment,
  needs_old_time, part_since, plans_by_rules, stays_on_for_outings, suits_need, takes_travel_time,
  unending,
}
import ./setting { Setting }
import ./situation { Choice, Situation, Step, first_step }
import ./town { PlaceId, Town, TripTimes }
import ./urge { Urge }

pub type DayCount = Day where it >= 1

// All that's kept of a character's past when its diary ends.
pub type Traveler {
  // The whole entries from the diary's last minute on, which are what it has set about.
  plan: Diary,
  // The plan's last step, with the activity and number that it had before any change. The habits
  // are as they will be when that's over.
  step: Step,
  habits: Habits,
  // Since the latest change, it passes over the occurrences of commitments that begin before this.
  bound_from: Int = from_the_first,
  // The whole entries that its latest diary and its plan were both taken from.
  lived: ProofOnly<Diary>,
  // Its story when those began. The diary there is its plan, after any change had renumbered it.
  opening: ProofOnly<Story>,
  // The place of each outing that it has had or planned.
  outings: ProofOnly<List<PlaceId>> = proof_only([]),
}

// Begins a character's life, and returns its first diary.
pub fn begin(town: Town, character: Character, period: Period, take rng: Rng) -> (Traveler, Diary)
    fails Problem {
  claim if succeeds {
    follows_rules(town, character, result.1, period.start(), period.end())
  }

  claim if succeeds { result.0.has_begun(town, character, result.1, period) }
  claim if succeeds { result.0.is_ready(character, period.end()) }
  claim if succeeds { has_all_it_needs(town, character) }
  claim if fails {
    is_impossible(town, character, period.start(), from_the_first)
  }

  setting = Setting.new(town, character, period, from_the_first)
  step = first_step(town, character.pace, setting.home, setting.agenda.get(0), period.start())
  plan = Diary.new(step.place, step.activity, period.start(), step.until)
  var habits = Habits.new(character, period.start(), rng)
  spec story = Story {
    diary: plan,
    outset: first_outset(period.start()),
    earlier_outings: [],
    urges: habits.urges,
  }

  habits.record(character, step)

  var traveler = Traveler {
    lived: proof_only(plan),
    opening: proof_only(story),
    plan,
    step,
    habits,
  }

  kept = if step.activity is :commitment(_) { 1 } else { 0 }
  diary = traveler.live(setting, kept)
  proof trimming_keeps_rules(town, character, period, traveler.lived, diary)
  (traveler, diary)
}

// Readies the traveler for a change that comes at this midnight.
internal fn Traveler.adapt(edit self, before: Character, after: Character, midnight: Int) {
  proved require @is_ready(before, midnight)
  claim @is_ready(after, midnight) and @is_adapted_from(old self, midnight)
  claim are_carried_over(old @plan, before, after, @plan) and @step == old @step

  @habits.adapt(before.needs, after, midnight)
  @plan.relabel(activity => renumbered(activity, before, after))

  // After an earlier change, it may still be finishing a commitment that isn't its last step.
  @bound_from = if @step.activity is :commitment(_) {
    @step.until
  } else {
    max(midnight, @bound_from)
  }
}

// Returns the diary for the period that comes straight after its last, which had the `old_times`.
internal fn Traveler.carry_on(
  edit self,
  town: Town,
  character: Character,
  period: Period,
  old_times: TripTimes,
) -> Diary {
  proved require @is_ready(character, period.start())
  claim if succeeds { @has_carried_on(town, character, result, period, old_times) }

  claim if succeeds {
    @is_ready(character, period.end()) and @is_unchanged_from(old self)
  }

  claim if succeeds { has_all_it_needs(town, character) }
  claim if fails ChangeError(e) { e is :too_late(_, _, _) }
  claim if fails Problem(_) {
    is_impossible(town, character, period.start(), old @bound_from)
  }

  setting = Setting.new(town, character, period, @bound_from)
  if @reason_to_hurry(setting, old_times) is some(next) { @hurry(setting, old_times, next) }
  kept = if setting.agenda.get(0) is some(first) and @is_keeping(first) { 1 } else { 0 }
  @refuse_lateness(setting, kept)

  @opening = proof_only(@opening_after(old self))
  proof joining_keeps_on_course(old self, self, setting, old_times, kept)
  @live(setting, kept)
}

// Returns the next appointment, if only a trip at the old time would get it there.
fn Traveler.reason_to_hurry(self, setting: Setting, old_times: TripTimes) -> Appointment? {
  proved require setting.is_right(@bound_from)
  claim if result is some(next) { @needs_old_time_for(next, setting, old_times) }

  next = try setting.agenda.get(0)
  if @can_reach(setting.trip_times(), next) { return none }

  // A new place has no old time.
  if next.place >= old_times.town.places.size or not @can_reach(old_times, next) { return none }
  next
}

// Adds a trip to the next appointment that takes the old time, and the stay that it leads to. As
// they're in the plan, a later change leaves them alone.
fn Traveler.hurry(edit self, setting: Setting, old_times: TripTimes, next: Appointment) {
  proved require @ends_with_step() and @habits.urges.size == setting.character.needs.size
  proved require @step.place != next.place
    and @arrival_for(next, old_times) <= next.start < next.end
  claim @has_hurried(old self, setting.home, next, (old self).arrival_for(next, old_times))
  claim @ends_with_step() and @plan.extends(old @plan)
  claim @habits.has_recorded(old @habits, setting.character, @step)

  spec outset = Outset { minute: @step.until, is_after_outing: @step.is_outing() }
  situation = Situation {
    ..setting.situation_after(@step, next),
    town: old_times.town,
    pace: old_times.pace,
  }

  @step = situation.straight_to(next)
  write_step(edit @plan, situation, @step, proof_only(outset))
  @habits.record(setting.character, @step)
}

// Whether the plan has this appointment already.
fn Traveler.is_keeping(self, appointment: Appointment) -> Bool {
  last = @plan.last()
  last.kind == :stay(appointment.place, :commitment(appointment.commitment))
    and last.start <= appointment.start
    and appointment.end <= last.end
}

// Fails if it can't finish its plan and be on time for the first appointment that it hasn't kept.
fn Traveler.refuse_lateness(self, setting: Setting, kept: Int) {
  if setting.agenda.get(kept) is some(next) and not @can_reach(setting.trip_times(), next) {
    fail ChangeError.too_late(setting.character.name, next.commitment, next.start)
  }
}

// Whether it would be on time if it left as soon as its plan was over.
fn Traveler.can_reach(self, times: TripTimes, appointment: Appointment) -> Bool {
  @step.until + times.town.paced_minutes(times.pace, @step.place, appointment.place)
    <= appointment.start
}

// Lives to the period's end, and returns its diary. It has kept the first appointments already.
fn Traveler.live(edit self, setting: Setting, kept: Int) -> Diary {
  proved require @plan.start() <= setting.period.start() and @is_on_course(setting, kept)
  claim @has_lived(setting.town, setting.character, result, setting.period)
  claim @is_ready(setting.character, setting.period.end()) and @lived.extends(old @plan)
  claim @bound_from == old @bound_from and identical(@opening, old @opening)
  claim if is_over_a_join(old @plan, setting.period.start()) { picks_up_from(old @plan, result) }

  @plan_to_the_end(setting, kept)
  diary = @hand_over(setting.period)
  proof agenda_is_enough(setting, @bound_from, @opening.outset, @lived, diary)
  proof nobody_jumps_at_a_join(@lived, diary, setting.period)
  diary
}

// Adds whole steps to the plan until it reaches the period's end.
fn Traveler.plan_to_the_end(edit self, setting: Setting, already_kept: Int) {
  proved require @is_on_course(setting, already_kept)
  claim @has_sound_plan(setting) and @is_in_step(setting.character)
  claim @step.until >= max(setting.period.end(), @opening.outset.minute)
    and @plan.extends(old @plan)
  claim @bound_from == old @bound_from and identical(@opening, old @opening)
  claim @outings == @story().outings()

  end = setting.period.end()
  var kept = already_kept
  while @step.until < end {
    invariant @is_on_course(setting, kept)
    decreases end - @step.until

    proof is_in_order(@plan)
    spec (story, last) = (@story(), @plan.last())
    situation = setting.situation_after(@step, setting.agenda.get(kept))
    @step = next_step(edit @habits, setting.character, proof_only(story), situation, end)
    write_step(edit @plan, situation, @step, proof_only(story.outset))
    prove every entry in @plan.entries { is_sound_entry(setting, entry, story.outset.minute) } by {
      step_is_sound(setting, kept, situation, @step, last, entry, story.outset.minute, @bound_from)
    }

    @habits.record(setting.character, @step)
    if @step.activity is :commitment(_) { kept += 1 }
  }

  @outings = proof_only(@story().outings())
}

// Returns the period's diary, and keeps only the entries that the next one may need.
fn Traveler.hand_over(edit self, period: Period) -> Diary {
  proved require @plan.start() <= period.start() and period.end() <= @plan.end()
  claim @has_handed_over(result, period) and identical(@lived, old @plan)
  claim @plan.last() == (old @plan).last()
  claim @step == old @step and identical(@habits, old @habits) and @bound_from == old @bound_from

  rest = @plan.onward(period.end() - 1)
  @lived = proof_only(@plan)
  var diary = replace(edit @plan, rest)
  diary.trim(period.start(), period.end())
  diary
}

// Commitments come first and needs second. Any other time passes until one of those calls.
fn next_step(
  edit habits: Habits,
  character: Character,
  so_far: ProofOnly<Story>,
  situation: Situation,
  end: Int,
) -> Step {
  proved require habits.repertoire.is_of(character.curiosity, so_far.outings())
  proved require are_up_to_date(habits.urges, character, so_far)
  proved require situation.patience == character.patience and situation.pace == character.pace
  proved require situation.is_after_outing == so_far.outset.is_outing(so_far.diary.last())
  claim if situation.is_on_time() { situation.allows(character.needs, result) }
  claim follows_roll(
    character,
    so_far,
    situation.on_choosing(result),
    next_roll(old habits.rng),
    result,
  )
  claim goes_out_when_due(character, so_far, situation, result)
  claim waits_when_it_can(character, so_far, situation, result)
  claim goes_out_no_sooner(character, so_far, situation.on_choosing(result), result)
  claim puts_off_choosing_rightly(character, so_far, situation, result)
  claim is_within_patience(character.needs, situation, result)
  claim knows_soonest_stay(character, so_far, situation.on_choosing(result), result)
  claim if situation.is_on_time() { waits_only_if_it_must(situation, result) }
  claim is_reconsidered_by(end, situation, result)
  claim identical(habits.urges, old habits.urges)
  claim habits.repertoire.is_of(
    character.curiosity,
    so_far.outings() + outing_in(:stay(result.place, result.activity)),
  )

  needs = character.needs
  if situation.duty() is some(duty) { return duty }

  if habits.choose_outing(needs, situation) is some(outing) { return outing }

  // The wait and its outing are one step, so that nothing can come between them.
  if situation.is_out() and habits.can_leave_soon(needs, situation) {
    later = Situation { ..situation, now: habits.next_outing_time(needs, situation) }
    proof overdue_is_ready(habits, character, so_far, situation, situation)

    // This rules out the panic, and keeps the first wait within its patience and the place's hours.
    proof an_outing_fits_soon(habits, needs, situation, later.now)
    proof readiness_fits_the_story(habits, character, so_far, later)
    outing = habits.choose_outing(needs, later) else panic("an outing fits by then")

    // The place stays open through both waits.
    prove situation.may_stay_until(later.now + outing.delay)
    return Step {
      ..outing,
      delay: later.now - situation.now + outing.delay,
      choice: Choice { ..outing.choice, put_off_until: later.now },
    }
  }

  pause = situation.pause()
  paused = Situation { ..situation, here: pause.place, now: pause.until }
  proof overdue_is_ready(habits, character, so_far, situation, paused)

  // The caller's travel times may make the way home quicker from there than from here.
  if pause.activity is :waiting and paused.pause().activity is :at_home { return pause }

  // It decides afresh in the diary's last minute. That changes nothing, but it means that the step
  // which passes the end has no time in it that a change of town could put to better use.
  latest = min(paused.leave_by(pause.place), max(pause.until, end - 1))
  Step { ..pause, until: min(habits.next_outing_time(needs, paused), latest) }
}

fn write_step(edit diary: Diary, situation: Situation, step: Step, outset: ProofOnly<Outset>) {
  proved require ends_with_stay(diary, situation.here, situation.now)
    and outset.minute <= situation.now
  proved require step.delay == 0 or (step.delay > 0 and step.activity is :outing(_))
  proved require situation.stay_start(step) < step.until
  proved require situation.may_stay_until(situation.now + step.delay)
  proved require situation.is_after_outing == outset.is_outing(diary.last())
  proved require diary.last().kind is not :stay(_, :staying_on) and step.activity is not :staying_on
  proved require stays_on_for_outings(situation.town, diary, outset)
  claim stays_on_for_outings(situation.town, diary, outset) and diary.extends(old diary)
  claim diary.end() == step.until and diary.last().kind == :stay(step.place, step.activity)
  claim diary.outings_after(outset.minute)
    == (old diary).outings_after(outset.minute) + outing_in(:stay(step.place, step.activity))
  claim every earlier in (old diary).entries {
    diary.entries.has(earlier)
      or earlier.kind == :stay(step.place, step.activity)
      or earlier.kind is :stay(_, :at_home | :waiting | :staying_on)
  }

  claim every entry in diary.entries {
    (old diary).entries.has(entry) or records(entry, (old diary).last(), situation, step)
  }

  if step.delay > 0 {
    diary.add(:stay(situation.here, situation.idle_activity()), situation.now + step.delay)
  }

  if step.place != situation.here {
    diary.add(:trip(situation.here, step.place), situation.arrival_at(step.place) + step.delay)
  }

  diary.add(:stay(step.place, step.activity), step.until)
}

// Whether a newcomer's first diary and its plan are parts of one life that keeps the rules.
internal spec fn Traveler.has_begun(
  self,
  town: Town,
  character: Character,
  diary: Diary,
  period: Period,
) -> Bool {
  @has_lived(town, character, diary, period)
    and @opening.outset == first_outset(period.start())
    and @bound_from == from_the_first
}

// Whether it finished its old plan and then kept the rules, perhaps after one trip at the old time.
internal spec fn Traveler.has_carried_on(
  self,
  town: Town,
  character: Character,
  diary: Diary,
  period: Period,
  old_times: TripTimes,
) -> Bool {
  plan = @opening.diary
  outset = @opening.outset
  has_hurried = @lived.entries.get(plan.entries.size) is some(trip)
    and trip.start == plan.end()
    and trip.end == outset.minute
    and needs_old_time(town, character, trip, @bound_from, old_times)
  @has_lived(town, character, diary, period)
    and @lived.extends(plan)
    and picks_up_from(plan, diary)
    and (outset.minute == plan.end() or has_hurried)
}

// Whether all that it planned from the outset keeps the rules, and it missed no commitment that
// binds it at any time in the diary.
spec fn Traveler.has_lived(
  self,
  town: Town,
  character: Character,
  diary: Diary,
  period: Period,
) -> Bool {
  @has_handed_over(diary, period)
    and plans_by_rules(town, character, @lived, @opening.outset, period.end(), @bound_from)
    and every entry in diary.entries {
      misses_no_commitment(town, character, entry, @bound_from)
        and is_numbered_truly(character, entry)
    }
}

// Whether a diary begins with the plan's first stay or trip, or with one that may come after it.
spec fn picks_up_from(plan: Diary, diary: Diary) -> Bool {
  diary.entries[0].kind == plan.entries[0].kind
    or leads_to(plan.entries[0].kind, diary.entries[0].kind)
}

spec fn Traveler.has_handed_over(self, diary: Diary, period: Period) -> Bool {
  diary.is_part_of(@lived, period.start(), period.end())
    and @plan.is_end_of(@lived, period.end() - 1)
    and @plan.entries[0].kind == diary.last().kind
}

// Whether it passes over what began before the midnight, and what begins before the end of a
// commitment that it's finishing. What it already passed over stays so.
internal spec fn Traveler.is_adapted_from(self, before: Traveler, midnight: Int) -> Bool {
  @bound_from
    == if before.step.activity is :commitment(_) {
      before.plan.end()
    } else {
      max(midnight, before.bound_from)
    }
}

// Whether it began from its old plan, as the change renumbered it.
internal spec fn Traveler.keeps_plan_of(
  self,
  before: Traveler,
  old_character: Character,
  character: Character,
) -> Bool {
  are_carried_over(before.plan, old_character, character, @opening.diary)
    and @opening.outset.is_after_outing == before.step.is_outing()
}

// Whether it began from its old plan as that was, and passes over no more than it did.
internal spec fn Traveler.is_unchanged_from(self, before: Traveler) -> Bool {
  identical(@opening.diary, before.plan)
    and @opening.outset.is_after_outing == before.step.is_outing()
    and @bound_from == before.bound_from
}
