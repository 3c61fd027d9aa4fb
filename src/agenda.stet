// Turns a character's commitments into dated appointments, and refuses those that can't all be
// kept.

import ./character { Commitment, Problem }
import ./hours { Day }
import ./town { PlaceId, Town }

// One occurrence of the commitment that has this position in the character's list.
internal data Appointment { commitment: Size, place: PlaceId, start: Int, end: Int }

// The agenda runs past the end of the diary, so that the last evening is planned like any other,
// and so that a clash between weekly commitments is found however short the diary is.
const days_ahead = 7

// Returns the appointments in order, with time to travel from each to the next.
internal fn agenda_for(town: Town, commitments: [Commitment], days: Day) -> List<Appointment> {
  var agenda = List<Appointment>()
  for index, commitment in commitments {
    place = town.find(commitment.place) else fail Problem.unknown_place(commitment.place)

    // The night before day 0 may run into it.
    for day in -1..days + days_ahead {
      if commitment.hours.span_on(day) is some(span) and span.end > 0 {
        agenda.push(Appointment { commitment: index, place, start: span.start, end: span.end })
      }
    }
  }

  agenda.sort_by_int(appointment => appointment.start)
  refuse_clashes(town, agenda)
  agenda
}

fn refuse_clashes(town: Town, agenda: [Appointment]) {
  for i in 1..agenda.size {
    earlier = agenda[i - 1]
    later = agenda[i]
    if earlier.end + town.minutes_between(earlier.place, later.place) > later.start {
      fail Problem.clash(earlier.commitment, later.commitment, later.start)
    }
  }
}

// Returns the appointment that's under way at this minute, or else the next to begin.
internal fn next_appointment(agenda: [Appointment], now: Int) -> Appointment? {
  agenda.get(agenda.partition_point(appointment => appointment.end <= now))
}
