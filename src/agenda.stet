// Turns a character's commitments into dated appointments, and refuses those that can't all be
// kept.

part proofs/agenda

import ./character { Commitment, Problem }
import ./hours { Day }
import ./rules { cannot_be_kept, clashes, is_next }
import ./town { PlaceId, Town }

// One occurrence of the commitment that has this position in the character's list.
internal data Appointment { commitment: Size, place: PlaceId, start: Int, end: Int }

// Returns the appointments in order, with time to travel from each to the next.
internal fn agenda_for(town: Town, commitments: [Commitment], days: Day) -> List<Appointment> {
  claim if succeeds {
    can_be_kept(town, result) and is_complete(town, result, commitments, days)
  }

  claim if succeeds {
    every each in result { is_genuine(town, each, commitments) }
  }

  claim if succeeds { reaches_next(town, result, commitments, days) }
  claim if fails { cannot_be_kept(town, commitments) }

  horizon = days_to_plan(commitments, days)
  var agenda = List<Appointment>()
  for index, commitment in commitments {
    invariant is_complete(town, agenda, commitments[..index], horizon)
    invariant every each in agenda { is_genuine(town, each, commitments) }
    invariant every each in agenda {
      max(each.start, 0) < each.end and each.start < horizon * 1440 and each.commitment < index
    }

    invariant never_overlaps_itself(agenda)

    agenda.append(appointments_of(town, commitment, index, horizon))
  }

  agenda.sort_by_int(appointment => appointment.start)
  proof only_a_clash_leaves_no_time(town, commitments, agenda, horizon, agenda.size)
  refuse_clashes(town, agenda)
  agenda
}

// The agenda runs a week past the end of the diary, so that a clash between weekly commitments is
// found however short the diary is. It always reaches the next commitment after the diary, so that
// the last evening is planned like any other.
fn days_to_plan(commitments: [Commitment], days: Day) -> Int {
  claim result >= days
  claim every commitment in commitments {
    every minute: Int {
      if is_next(commitments, commitment, days * 1440, minute) { minute < result * 1440 }
    }
  }

  next = commitments.filter_map(commitment => commitment.hours.days.first_from(days)).min()

  prove if next is some(day) {
    day >= days and any first in commitments { first.hours.covers(day * 1440 + first.hours.from) }
  }

  max(days + 7, (next else days) + 1)
}

fn appointments_of(
  town: Town,
  commitment: Commitment,
  index: Size,
  days: Int,
) -> List<Appointment> {
  claim succeeds == town.has_place(commitment.place)
  claim if succeeds {
    is_booked(town, result, commitment, index, days) and never_overlaps_itself(result)
  }

  claim if succeeds {
    every each in result {
      max(each.start, 0) < each.end
        and each.start < days * 1440
        and each.commitment == index
        and is_occurrence_of(town, each, commitment)
    }
  }

  place = town.find(commitment.place) else fail Problem.unknown_place(commitment.place)
  spans = commitment.hours.spans(days)
  spans.map(span => Appointment { commitment: index, place, start: span.start, end: span.end })
}

fn refuse_clashes(town: Town, agenda: [Appointment]) {
  claim succeeds == leaves_time(town, agenda)

  for i in 1..agenda.size {
    earlier = agenda[i - 1]
    later = agenda[i]
    if earlier.end + town.minutes_between(earlier.place, later.place) > later.start {
      fail Problem.clash(earlier.commitment, later.commitment, later.start)
    }
  }
}

internal spec fn can_be_kept(town: Town, agenda: [Appointment]) -> Bool {
  leaves_time(town, agenda) and every each in agenda { max(each.start, 0) < each.end }
}

// Whether each appointment leaves time for the trip to the one after it.
spec fn leaves_time(town: Town, agenda: [Appointment]) -> Bool {
  every i in 1..agenda.size {
    agenda[i - 1].end + town.travel_time(agenda[i - 1].place, agenda[i].place) <= agenda[i].start
  }
}

// Whether an appointment is for a real commitment.
internal spec fn is_genuine(town: Town, each: Appointment, commitments: [Commitment]) -> Bool {
  each.commitment < commitments.size and is_occurrence_of(town, each, commitments[each.commitment])
}

internal spec fn is_occurrence_of(town: Town, each: Appointment, commitment: Commitment) -> Bool {
  town.is_named(each.place, commitment.place)
    and every minute in each.start..each.end { commitment.hours.covers(minute) }
}

// Whether no minute of any commitment is missing from the first days of the agenda.
internal spec fn is_complete(
  town: Town,
  agenda: [Appointment],
  commitments: [Commitment],
  days: Int,
) -> Bool {
  every index, commitment in commitments { is_booked(town, agenda, commitment, index, days) }
}

internal spec fn is_booked(
  town: Town,
  agenda: [Appointment],
  commitment: Commitment,
  index: Int,
  days: Int,
) -> Bool {
  every minute in 0..days * 1440 {
    if commitment.hours.covers(minute) { has_minute(town, agenda, commitment, index, minute) }
  }
}

// Whether the agenda has the first minute of a commitment after those days, if there's one at all.
internal spec fn reaches_next(
  town: Town,
  agenda: [Appointment],
  commitments: [Commitment],
  days: Int,
) -> Bool {
  every index, commitment in commitments {
    every minute: Int {
      if is_next(commitments, commitment, days * 1440, minute) {
        has_minute(town, agenda, commitment, index, minute)
      }
    }
  }
}

internal spec fn has_minute(
  town: Town,
  agenda: [Appointment],
  commitment: Commitment,
  index: Int,
  minute: Int,
) -> Bool {
  any each in agenda {
    each.start <= minute < each.end
      and each.commitment == index
      and town.is_named(each.place, commitment.place)
  }
}
