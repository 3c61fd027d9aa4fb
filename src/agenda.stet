// Turns a character's commitments into dated appointments, and refuses those that can't all be
// kept.

part proofs/agenda

import ./character { Commitment, Problem }
import ./hours { Day, Period, minutes_per_day }
import ./rules { cannot_be_kept, clashes, is_next }
import ./town { Pace, PlaceId, Town }

// One occurrence of the commitment that has this position in the character's list.
internal data Appointment { commitment: Size, place: PlaceId, start: Int, end: Int }

// Returns the appointments in order, with time to travel from each to the next. It leaves out those
// that are over before the period, and those that begin before `bound_from`.
internal fn agenda_for(
  town: Town,
  pace: Pace,
  commitments: [Commitment],
  period: Period,
  bound_from: Int,
) -> List<Appointment> {
  claim if succeeds {
    can_be_kept(town, pace, result, period.start())
      and is_complete(town, result, commitments, period.start(), period.end(), bound_from)
  }

  claim if succeeds {
    every each in result { is_genuine(town, each, commitments, bound_from) }
  }

  claim if succeeds {
    reaches_next(town, result, commitments, period.end(), bound_from)
  }

  claim if fails {
    cannot_be_kept(town, pace, commitments, period.start(), bound_from)
  }

  horizon = days_to_plan(commitments, period.after, bound_from)
  var agenda = List<Appointment>()
  for index, commitment in commitments {
    invariant is_complete(
      town,
      agenda,
      commitments[..index],
      period.start(),
      horizon * 1440,
      bound_from,
    )
    invariant every each in agenda { is_genuine(town, each, commitments, bound_from) }
    invariant every each in agenda {
      max(each.start, period.start()) < each.end
        and each.start < horizon * 1440
        and each.commitment < index
    }

    invariant never_overlaps_itself(agenda)

    agenda.append(appointments_of(town, commitment, index, period.first, horizon, bound_from))
  }

  agenda.sort_by_int(appointment => appointment.start)
  proof only_a_clash_leaves_no_time(
    town,
    pace,
    commitments,
    agenda,
    period.start(),
    horizon * 1440,
    bound_from,
    agenda.size,
  )
  refuse_clashes(town, pace, agenda)
  agenda
}

// The agenda runs a week past the end of the diary, so that a clash between weekly commitments is
// found however short the diary is. It always reaches the next commitment after the diary, so that
// the last evening is planned like any other.
fn days_to_plan(commitments: [Commitment], days: Day, bound_from: Int) -> Int {
  claim result >= days
  claim every commitment in commitments {
    every minute: Int {
      if is_next(commitments, commitment, days * 1440, minute, bound_from) {
        minute < result * 1440
      }
    }
  }

  from = max(days * minutes_per_day, bound_from)
  next = commitments.filter_map(commitment => commitment.hours.first_day_from(from)).min()

  prove if next is some(day) {
    day >= days
      and any first in commitments { first.binds(day * 1440 + first.hours.from, bound_from) }
  }

  max(days + 7, (next else days) + 1)
}

fn appointments_of(
  town: Town,
  commitment: Commitment,
  index: Size,
  first: Day,
  after: Int,
  bound_from: Int,
) -> List<Appointment> {
  claim succeeds == town.has_place(commitment.place)
  claim if succeeds {
    is_booked(town, result, commitment, index, first * 1440, after * 1440, bound_from)
      and never_overlaps_itself(result)
  }

  claim if succeeds {
    every each in result {
      max(each.start, first * 1440) < each.end
        and each.start < after * 1440
        and each.commitment == index
        and is_occurrence_of(town, each, commitment, bound_from)
    }
  }

  place = town.find(commitment.place) else fail Problem.unknown_place(commitment.place)
  var spans = commitment.hours.spans(first, after)
  spans.retain(span => span.start >= bound_from)
  spans.map(span => Appointment { commitment: index, place, start: span.start, end: span.end })
}

fn refuse_clashes(town: Town, pace: Pace, agenda: [Appointment]) {
  claim succeeds == leaves_time(town, pace, agenda)

  for i in 1..agenda.size {
    earlier = agenda[i - 1]
    later = agenda[i]
    if earlier.end + town.paced_minutes(pace, earlier.place, later.place) > later.start {
      fail Problem.clash(earlier.commitment, later.commitment, later.start)
    }
  }
}

internal spec fn can_be_kept(town: Town, pace: Pace, agenda: [Appointment], start: Int) -> Bool {
  leaves_time(town, pace, agenda) and every each in agenda { max(each.start, start) < each.end }
}

// Whether each appointment leaves time for the trip to the one after it.
spec fn leaves_time(town: Town, pace: Pace, agenda: [Appointment]) -> Bool {
  every i in 1..agenda.size {
    agenda[i - 1].end + town.spec_paced_minutes(pace, agenda[i - 1].place, agenda[i].place)
      <= agenda[i].start
  }
}

// Whether an appointment is for a real commitment, and isn't passed over.
internal spec fn is_genuine(
  town: Town,
  each: Appointment,
  commitments: [Commitment],
  bound_from: Int,
) -> Bool {
  each.commitment < commitments.size
    and is_occurrence_of(town, each, commitments[each.commitment], bound_from)
}

internal spec fn is_occurrence_of(
  town: Town,
  each: Appointment,
  commitment: Commitment,
  bound_from: Int,
) -> Bool {
  town.is_named(each.place, commitment.place)
    and every minute in each.start..each.end { commitment.binds(minute, bound_from) }
}

// Whether the agenda has every minute of every commitment from `start` up to `end`.
internal spec fn is_complete(
  town: Town,
  agenda: [Appointment],
  commitments: [Commitment],
  start: Int,
  end: Int,
  bound_from: Int,
) -> Bool {
  every index, commitment in commitments {
    is_booked(town, agenda, commitment, index, start, end, bound_from)
  }
}

internal spec fn is_booked(
  town: Town,
  agenda: [Appointment],
  commitment: Commitment,
  index: Int,
  start: Int,
  end: Int,
  bound_from: Int,
) -> Bool {
  every minute in start..end {
    if commitment.binds(minute, bound_from) { has_minute(town, agenda, commitment, index, minute) }
  }
}

// Whether the agenda has the first minute of a commitment from `end` on, if there's one at all.
internal spec fn reaches_next(
  town: Town,
  agenda: [Appointment],
  commitments: [Commitment],
  end: Int,
  bound_from: Int,
) -> Bool {
  every index, commitment in commitments {
    every minute: Int {
      if is_next(commitments, commitment, end, minute, bound_from) {
        has_minute(town, agenda, commitment, index, minute)
      }
    }
  }
}

internal spec fn has_minute(
  town: Town,
  agenda: [Appointment],
  commitment: Commitment,
  index: Int,
  minute: Int,
) -> Bool {
  any each in agenda {
    each.start <= minute < each.end
      and each.commitment == index
      and town.is_named(each.place, commitment.place)
  }
}
