// Why a diary that's grown by allowed steps follows the rules.

part of traveler

// Whether a step ends after the first appointments, and in time for the next.
spec fn is_between(setting: Setting, kept: Int, step: Step) -> Bool {
  agenda = setting.agenda
  0 <= kept <= agenda.size
    and (kept == 0 or agenda[kept - 1].end <= step.until)
    and (kept == agenda.size
      or step.until
          + setting.town.spec_paced_minutes(setting.character.pace, step.place, agenda[kept].place)
        <= agenda[kept].start)
}

// Whether it can be carried on from this midnight, as this character.
internal spec fn Traveler.is_ready(self, character: Character, midnight: Int) -> Bool {
  is_over_a_join(@plan, midnight)
    and midnight <= @step.until
    and @ends_with_step()
    and @habits.repertoire.is_of(character.curiosity, @outings)
    and (every entry in @plan.entries { is_numbered_truly(character, entry) })
    and @habits.urges.size == character.needs.size
    and every index, urge in @habits.urges {
      urge.met <= @step.until and urge.builds_over(character.needs[index].interval)
    }
}

// Whether a diary's first entry has the minute before this midnight.
spec fn is_over_a_join(diary: Diary, midnight: Int) -> Bool {
  diary.start() < midnight <= diary.entries[0].end
}

spec fn Traveler.ends_with_step(self) -> Bool {
  :stay(place, activity) = @plan.last().kind else return false
  @plan.end() == @step.until and place == @step.place and match @step.activity {
    :outing(_) => activity is :outing(_) | :finishing
    :commitment(_) => activity is :commitment(_) | :finishing
    :at_home | :waiting => activity == @step.activity
    :staying_on | :finishing => false
  }
}

// When it would get to an appointment, if it left as soon as its plan was over.
spec fn Traveler.arrival_for(self, next: Appointment, times: TripTimes) -> Int {
  @step.until + times.town.spec_paced_minutes(times.pace, @step.place, next.place)
}

// Whether the rules let it take the old time to this appointment.
spec fn Traveler.needs_old_time_for(
  self,
  next: Appointment,
  setting: Setting,
  old_times: TripTimes,
) -> Bool {
  arrival = @arrival_for(next, old_times)
  trip = Entry { start: @step.until, end: arrival, kind: :trip(@step.place, next.place) }
  needs_old_time(setting.town, setting.character, trip, @bound_from, old_times)
}

// Whether its plan has gained just a trip to an appointment that arrives then, and a stay there.
spec fn Traveler.has_hurried(
  self,
  before: Traveler,
  home: PlaceId,
  next: Appointment,
  arrival: Int,
) -> Bool {
  [trip, stay] = @plan.entries.last_items(2) else return false
  @plan.entries == before.plan.entries + [trip, stay]
    and trip.kind == :trip(before.step.place, next.place)
    and trip.start == before.step.until
    and trip.end == arrival
    and stay.kind == :stay(next.place, @step.activity)
    and if stay.start == next.start {
      @step.activity == :commitment(next.commitment) and stay.end == next.end
    } else {
      @step.activity == (if next.place == home { :at_home } else { :waiting })
        and stay.end <= next.start
    }
}

// How its story opens for a later call, given how it was at the join. If it has since added a trip
// at the old time, the outset is that trip's end.
spec fn Traveler.opening_after(self, before: Traveler) -> Story {
  minute = @plan.entries.get(before.plan.entries.size)?.end else before.step.until
  Story {
    diary: before.plan,
    outset: Outset { minute, is_after_outing: before.step.is_outing() },
    urges: before.habits.urges,
    earlier_outings: before.outings,
  }
}

// Its story up to the end of its plan.
spec fn Traveler.story(self) -> Story { Story { ..@opening, diary: @plan } }

// Whether it can take its next step, having kept the first appointments.
spec fn Traveler.is_on_course(self, setting: Setting, kept: Int) -> Bool {
  setting.is_right(@bound_from)
    and setting.period.start() <= @opening.outset.minute <= @step.until
    and is_between(setting, kept, @step)
    and @has_sound_plan(setting)
    and @is_in_step(setting.character)
}

spec fn Traveler.has_sound_plan(self, setting: Setting) -> Bool {
  stays_on_for_outings(setting.town, @plan, @opening.outset)
    and every entry in @plan.entries { is_sound_entry(setting, entry, @opening.outset.minute) }
}

// Whether its habits take account of all of its plan.
spec fn Traveler.is_in_step(self, character: Character) -> Bool {
  @ends_with_step()
    and @habits.repertoire.is_of(character.curiosity, @story().outings())
    and @opening.outset.is_outing(@plan.last()) == @step.is_outing()
    and are_up_to_date(@habits.urges, character, @story())
    and every urge in @habits.urges { urge.met <= @step.until }
}

// Whether an entry keeps to the agenda, and any part of it from `since` on keeps the other rules.
spec fn is_sound_entry(setting: Setting, entry: Entry, since: Int) -> Bool {
  (town, character) = (setting.town, setting.character)
  part = part_since(entry, since)
  keeps_to(setting.agenda, entry)
    and is_numbered_truly(character, entry)
    and if entry.end > since {
      takes_travel_time(town, character.pace, part, unending)
        and suits_need(town, character.needs, part, unending)
        and is_labeled_truly(town, character, part)
        and heeds_next_appointment(setting, part, min(part.start, setting.period.end()))
    }
}

spec fn heeds_next_appointment(setting: Setting, entry: Entry, now: Int) -> Bool {
  every i, each in setting.agenda {
    if now < each.end and (i == 0 or setting.agenda[i - 1].end <= now) {
      heeds(setting.town, setting.character, entry, each.place, each.start)
    }
  }
}

// Whether an entry that shares a minute with an appointment is the stay that keeps it.
spec fn keeps_to(agenda: [Appointment], entry: Entry) -> Bool {
  every each in agenda {
    if each.start < entry.end and entry.start < each.end {
      entry.kind is :stay(place, :commitment(index))
        and place == each.place
        and index == each.commitment
    }
  }
}

spec fn ends_with_stay(diary: Diary, place: PlaceId, now: Int) -> Bool {
  last = diary.entries[diary.entries.size - 1]
  last.end == now and last.kind is :stay(here, _) and here == place
}

// Whether an entry is the step's delay, its trip or its stay.
spec fn records(entry: Entry, last: Entry, situation: Situation, step: Step) -> Bool {
  leaving = situation.now + step.delay
  arrival = situation.stay_start(step)
  if entry.kind == :trip(situation.here, step.place) {
    return entry.start == leaving and entry.end == arrival
  }

  :stay(place, activity) = entry.kind else return false
  if step.delay > 0 and activity is :at_home | :waiting | :staying_on {
    return place == situation.here
      and (activity is :at_home) == (place == situation.home)
      and (activity is :staying_on) != situation.is_at_home_or_early()
      and runs(entry, last, situation.now, leaving)
  }

  place == step.place and activity == step.activity and runs(entry, last, arrival, step.until)
}

// Whether an entry is for just these minutes, or is the last entry lengthened by them.
spec fn runs(entry: Entry, last: Entry, start: Int, end: Int) -> Bool {
  is_lengthened = start == last.end
    and entry.start == last.start
    and entry.kind == last.kind
    and entry.kind is not :stay(_, :outing(_))
  entry.end == end and (entry.start == start or is_lengthened)
}

proof fn step_is_sound(
  setting: Setting,
  kept: Int,
  situation: Situation,
  step: Step,
  last: Entry,
  entry: Entry,
  since: Int,
  bound_from: Int,
) {
  spec agenda = setting.agenda

  require setting.is_right(bound_from), 0 <= kept <= agenda.size
  require kept == 0 or agenda[kept - 1].end <= situation.now
  require identical(situation.town, setting.town), situation.home == setting.home
  require situation.pace == setting.character.pace, situation.next == agenda.get(kept)
  require situation.is_on_time(), situation.allows(setting.character.needs, step)
  require is_sound_entry(setting, last, since)
  require last.start < last.end,
    last.end == situation.now,
    since <= situation.now < setting.period.end()

  claim if records(entry, last, situation, step) { is_sound_entry(setting, entry, since) }
}

// Someone who was ready at a join, and who is on time with or without hurrying, is on course.
proof fn joining_keeps_on_course(
  before: Traveler,
  after: Traveler,
  setting: Setting,
  old_times: TripTimes,
  kept: Int,
) {
  spec since = after.opening.outset.minute

  require before.is_ready(setting.character, setting.period.start())
  require setting.is_right(after.bound_from), identical(after.opening, after.opening_after(before))
  require identical(after, Traveler { ..before, opening: after.opening })
    or (setting.agenda.get(0) is some(next)
      and after.has_hurried(before, setting.home, next, before.arrival_for(next, old_times))
      and after.ends_with_step()
      and after.habits.has_recorded(before.habits, setting.character, after.step))
  require kept == 0
    or (kept == 1 and setting.agenda.get(0) is some(first) and after.is_keeping(first))
  require is_between(setting, kept, after.step)

  claim after.is_on_course(setting, kept)

  is_in_order(after.plan)
  has_no_outing_after(after.plan, since)
  prove every entry in after.plan.entries { keeps_to(setting.agenda, entry) }
  prove every entry in after.plan.entries { is_numbered_truly(setting.character, entry) }
  prove after.has_sound_plan(setting)
}

// What's sound by the agenda keeps the rules on commitments.
proof fn agenda_is_enough(
  setting: Setting,
  bound_from: Int,
  outset: Outset,
  whole: Diary,
  diary: Diary,
) {
  spec town = setting.town
  spec character = setting.character
  spec period = setting.period
  spec since = outset.minute

  require setting.is_right(bound_from)
  require period.start() <= since <= whole.end(),
    diary.is_part_of(whole, period.start(), period.end())
  require stays_on_for_outings(town, whole, outset)
  require every entry in whole.entries { is_sound_entry(setting, entry, since) }

  claim plans_by_rules(town, character, whole, outset, period.end(), bound_from)
  claim every entry in diary.entries {
    misses_no_commitment(town, character, entry, bound_from) and is_numbered_truly(character, entry)
  }

  prove every entry in whole.entries {
    if entry.end > since {
      heeds_next_commitment(
        town,
        character,
        part_since(entry, since),
        min(max(entry.start, since), period.end()),
        bound_from,
      )
    }
  } by {
    next_appointment_is_enough(
      setting,
      bound_from,
      part_since(entry, since),
      min(max(entry.start, since), period.end()),
    )
  }
}

proof fn next_appointment_is_enough(setting: Setting, bound_from: Int, entry: Entry, now: Int) {
  require setting.is_right(bound_from), setting.period.start() <= now <= setting.period.end()
  claim if heeds_next_appointment(setting, entry, now) {
    heeds_next_commitment(setting.town, setting.character, entry, now, bound_from)
  }

  // An earlier appointment that wasn't over would have a minute before the next commitment's first.
  prove every i in 1..setting.agenda.size {
    earlier = setting.agenda[i - 1]
    setting.character.commitments[earlier.commitment].binds(earlier.end - 1, bound_from)
  }
}

// A diary begins with the entry that has the minute before it, or with the next.
proof fn nobody_jumps_at_a_join(whole: Diary, diary: Diary, period: Period) {
  require diary.is_part_of(whole, period.start(), period.end())
  claim if is_over_a_join(whole, period.start()) { picks_up_from(whole, diary) }
}

// A first diary is its whole entries, with the last cut short.
proof fn trimming_keeps_rules(
  town: Town,
  character: Character,
  period: Period,
  whole: Diary,
  diary: Diary,
) {
  require begins_with_stay(whole, period.start()),
    diary.is_part_of(whole, period.start(), period.end())
  require plans_by_rules(
    town,
    character,
    whole,
    first_outset(period.start()),
    period.end(),
    from_the_first,
  )
  require every entry in diary.entries {
    misses_no_commitment(town, character, entry, from_the_first)
  }

  claim follows_rules(town, character, diary, period.start(), period.end())

  is_in_order(whole)
  is_in_order(diary)
  prove every i, entry in diary.entries {
    i < whole.entries.size
      and entry == Entry { ..whole.entries[i], end: min(whole.entries[i].end, period.end()) }
  }
}

// Whether an urge began to build when the story last shows its need being met.
spec fn is_up_to_date(urge: Urge, character: Character, story: Story, index: Int) -> Bool {
  need = character.needs.get(index) else return false
  first = story.urges.get(index) else return false
  urge.builds_over(need.interval)
    and first.met <= story.outset.minute
    and first.met <= urge.met
    and (every entry in story.diary.entries {
      if story.is_met_by(entry, character, index) { entry.end <= urge.met }
    })
    and (urge.met == first.met or any entry in story.diary.entries {
      story.is_met_by(entry, character, index) and entry.end == urge.met
    })
}

spec fn are_up_to_date(urges: [Urge], character: Character, story: Story) -> Bool {
  urges.size == character.needs.size
    and every index, urge in urges { is_up_to_date(urge, character, story, index) }
}

// A character is ready to act on any need that's overdue, and only on one that may be due.
proof fn readiness_fits_the_story(
  habits: Habits,
  character: Character,
  story: Story,
  situation: Situation,
) {
  require are_up_to_date(habits.urges, character, story)
  claim every index in 0..character.needs.size {
    if habits.is_ready_for(index, situation) {
      may_be_due(character, story, situation, index)
    } else {
      not is_overdue(character, story, index, situation.now, situation.here != situation.home)
    }
  }
}

proof fn overdue_is_ready(
  habits: Habits,
  character: Character,
  story: Story,
  situation: Situation,
  moved: Situation,
) {
  require are_up_to_date(habits.urges, character, story)
  require identical(moved, Situation { ..situation, here: moved.here, now: moved.now })
  claim every minute: Int {
    if must_go_out(character, story, situation, moved.here, minute) {
      habits.wants_out(character.needs, moved, minute)
    }
  }
}

// Someone who could leave within its patience can stay put until the first minute that it wants to.
proof fn an_outing_fits_soon(habits: Habits, needs: [Need], situation: Situation, leaving: Int) {
  require any index, need in needs {
    habits.is_ready_for(index, situation) and situation.can_leave_soon_for(need)
  }

  require situation.now <= leaving
  require leaving == situation.now + 1440 or habits.wants_out(needs, situation, leaving)
  require every minute in situation.now..leaving { not habits.wants_out(needs, situation, minute) }
  claim leaving <= situation.now + situation.patience and situation.may_stay_until(leaving)
  claim habits.wants_out(needs, Situation { ..situation, now: leaving }, leaving)
}
