// Why a diary that's grown by allowed steps follows the rules.

part of traveler

// Whether a step ends after the first appointments, and in time for the next.
spec fn is_between(town: Town, agenda: [Appointment], kept: Int, step: Step) -> Bool {
  0 <= kept <= agenda.size
    and (kept == 0 or agenda[kept - 1].end <= step.until)
    and (kept == agenda.size
      or step.until + town.travel_time(step.place, agenda[kept].place) <= agenda[kept].start)
}

spec fn is_sound(
  town: Town,
  character: Character,
  agenda: [Appointment],
  entry: Entry,
  end: Int,
) -> Bool {
  takes_travel_time(town, entry, end)
    and suits_need(town, character.needs, entry, end)
    and is_labeled_truly(town, character, entry)
    and keeps_to(agenda, entry)
    and heeds_next_appointment(town, character.needs, agenda, entry)
}

spec fn heeds_next_appointment(
  town: Town,
  needs: [Need],
  agenda: [Appointment],
  entry: Entry,
) -> Bool {
  every i, each in agenda {
    if entry.start < each.end and (i == 0 or agenda[i - 1].end <= entry.start) {
      heeds(town, needs, entry, each.place, each.start)
    }
  }
}

// Whether an entry that shares a minute with an appointment is the stay that keeps it.
spec fn keeps_to(agenda: [Appointment], entry: Entry) -> Bool {
  every each in agenda {
    if each.start < entry.end and entry.start < each.end {
      entry.kind is :stay(place, :commitment(index))
        and place == each.place
        and index == each.commitment
    }
  }
}

spec fn ends_with_stay(diary: Diary, place: PlaceId, now: Int) -> Bool {
  last = diary.entries[diary.entries.size - 1]
  last.end == now and last.kind is :stay(here, _) and here == place
}

// Whether an entry is the step's delay, its trip or its stay.
spec fn records(entry: Entry, last: Entry, situation: Situation, step: Step, end: Int) -> Bool {
  leaving = situation.now + step.delay
  arrival = situation.stay_start(step)
  if entry.kind == :trip(situation.here, step.place) {
    return entry.start == leaving and entry.end == min(arrival, end)
  }

  :stay(place, activity) = entry.kind else return false
  if step.delay > 0 and activity is :at_home | :waiting | :staying_on {
    return place == situation.here
      and (activity is :at_home) == (place == situation.home)
      and (activity is :staying_on) != situation.is_at_home_or_early()
      and runs(entry, last, situation.now, min(leaving, end))
  }

  place == step.place
    and activity == step.activity
    and runs(entry, last, arrival, min(step.until, end))
}

// Whether an entry is for just these minutes, or is the last entry lengthened by them.
spec fn runs(entry: Entry, last: Entry, start: Int, end: Int) -> Bool {
  is_lengthened = start == last.end
    and entry.start == last.start
    and entry.kind == last.kind
    and entry.kind is not :stay(_, :outing(_))
  entry.end == end and (entry.start == start or is_lengthened)
}

proof fn step_is_sound(
  character: Character,
  agenda: [Appointment],
  kept: Int,
  situation: Situation,
  step: Step,
  last: Entry,
  entry: Entry,
  end: Int,
) {
  require can_be_kept(situation.town, agenda, 0), 0 <= kept <= agenda.size
  require kept == 0 or agenda[kept - 1].end <= situation.now
  require situation.next == agenda.get(kept),
    situation.is_on_time(),
    situation.allows(character.needs, step)
  require situation.town.is_named(situation.home, character.home)
  require every each in agenda {
    is_genuine(situation.town, each, character.commitments, from_the_first)
  }

  require is_sound(situation.town, character, agenda, last, end), last.end == situation.now
  claim if records(entry, last, situation, step, end) {
    is_sound(situation.town, character, agenda, entry, end)
  }

  in_order(situation.town, agenda, 0)
}

proof fn next_appointment_is_enough(
  town: Town,
  character: Character,
  agenda: [Appointment],
  days: Day,
  entry: Entry,
) {
  require is_complete(town, agenda, character.commitments, 0, days * 1440, from_the_first)
  require reaches_next(town, agenda, character.commitments, days * 1440, from_the_first)
  require can_be_kept(town, agenda, 0),
    every each in agenda {
      is_genuine(town, each, character.commitments, from_the_first)
    }

  require heeds_next_appointment(town, character.needs, agenda, entry)
  require 0 <= entry.start < days * 1440
  claim heeds_next_commitment(town, character, entry, from_the_first)

  // An earlier appointment that wasn't over would have a minute before the next commitment's first.
  prove every i in 1..agenda.size {
    character.commitments[agenda[i - 1].commitment].hours.covers(agenda[i - 1].end - 1)
  }
}

// Whether an urge began to build when the story last shows its need being met.
spec fn is_up_to_date(urge: Urge, character: Character, story: Story, index: Int) -> Bool {
  need = character.needs.get(index) else return false
  first = story.urges.get(index) else return false
  urge.builds_over(need.interval)
    and first.met <= story.since
    and first.met <= urge.met
    and (every entry in story.diary.entries {
      if story.is_met_by(entry, character, index) { entry.end <= urge.met }
    })
    and (urge.met == first.met or any entry in story.diary.entries {
      story.is_met_by(entry, character, index) and entry.end == urge.met
    })
}

spec fn are_up_to_date(urges: [Urge], character: Character, story: Story) -> Bool {
  urges.size == character.needs.size
    and every index, urge in urges { is_up_to_date(urge, character, story, index) }
}

proof fn overdue_is_ready(
  habits: Habits,
  character: Character,
  story: Story,
  situation: Situation,
  moved: Situation,
) {
  require are_up_to_date(habits.urges, character, story)
  require identical(moved, Situation { ..situation, here: moved.here, now: moved.now })
  claim every minute: Int {
    if must_go_out(character, story, situation, moved.here, minute) {
      habits.wants_out(character.needs, moved, minute)
    }
  }
}
