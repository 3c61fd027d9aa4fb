// Why an agenda is refused only for a real clash.

part of agenda

// Whether no two appointments for one commitment share a minute.
spec fn never_overlaps_itself(agenda: [Appointment]) -> Bool {
  every j, b in agenda {
    every i in 0..j {
      agenda[i].commitment != b.commitment or agenda[i].end <= b.start or b.end <= agenda[i].start
    }
  }
}

// The first `count` appointments leave time for their trips, unless two commitments clash.
proof fn only_a_clash_leaves_no_time(
  town: Town,
  commitments: [Commitment],
  agenda: [Appointment],
  days: Int,
  count: Int,
) {
  require 0 <= count <= agenda.size,
    is_complete(town, agenda, commitments, days),
    never_overlaps_itself(agenda)
  require every each in agenda {
    is_genuine(town, each, commitments)
      and max(each.start, 0) < each.end
      and each.start < days * 1440
  }

  require every j, later in agenda {
    every i in 0..j { agenda[i].start <= later.start }
  }

  claim cannot_be_kept(town, commitments) or leaves_time(town, agenda[..count])
  decreases count

  if count < 2 or cannot_be_kept(town, commitments) { return }
  only_a_clash_leaves_no_time(town, commitments, agenda, days, count - 1)

  earlier = agenda[count - 2]
  later = agenda[count - 1]
  left = commitments[earlier.commitment]
  due = commitments[later.commitment]
  prove town.find(left.place) == earlier.place and town.find(due.place) == later.place
  if later.start < earlier.end {
    // They overlap, so they share the later one's first minute.
    prove left.hours.covers(max(later.start, 0)) and due.hours.covers(max(later.start, 0))
  } else if later.start < earlier.end + town.travel_time(earlier.place, later.place) {
    // The gap is too short for the trip, and no other commitment falls in it.
    prove left.hours.covers(earlier.end - 1) and is_next(commitments, due, earlier.end, later.start)
  }
}

internal proof fn in_order(town: Town, agenda: [Appointment]) {
  require can_be_kept(town, agenda)
  claim every j in 0..agenda.size {
    every i in 0..j { agenda[i].end <= agenda[j].start }
  }
}
