// Why an agenda is refused only for a real clash.

part of agenda

// Whether no two appointments for one commitment share a minute.
spec fn never_overlaps_itself(agenda: [Appointment]) -> Bool {
  every j, b in agenda {
    every i in 0..j {
      agenda[i].commitment != b.commitment or agenda[i].end <= b.start or b.end <= agenda[i].start
    }
  }
}

// The first `count` appointments leave time for their trips, unless two commitments clash.
proof fn only_a_clash_leaves_no_time(
  town: Town,
  pace: Pace,
  commitments: [Commitment],
  agenda: [Appointment],
  start: Int,
  end: Int,
  bound_from: Int,
  count: Int,
) {
  require 0 <= count <= agenda.size,
    is_complete(town, agenda, commitments, start, end, bound_from),
    never_overlaps_itself(agenda)
  require every each in agenda {
    is_genuine(town, each, commitments, bound_from)
      and max(each.start, start) < each.end
      and each.start < end
  }

  require every j, later in agenda {
    every i in 0..j { agenda[i].start <= later.start }
  }

  claim cannot_be_kept(town, pace, commitments, start, bound_from)
    or leaves_time(town, pace, agenda[..count])
  decreases count

  if count < 2 or cannot_be_kept(town, pace, commitments, start, bound_from) { return }
  only_a_clash_leaves_no_time(town, pace, commitments, agenda, start, end, bound_from, count - 1)

  earlier = agenda[count - 2]
  later = agenda[count - 1]
  left = commitments[earlier.commitment]
  due = commitments[later.commitment]
  prove town.find(left.place) == earlier.place and town.find(due.place) == later.place
  if later.start < earlier.end {
    // They overlap, so they share the later one's first minute.
    prove left.binds(max(later.start, start), bound_from)
      and due.binds(max(later.start, start), bound_from)
  } else if later.start < earlier.end + town.spec_paced_minutes(pace, earlier.place, later.place) {
    // The gap is too short for the trip, and no other commitment falls in it.
    prove left.binds(earlier.end - 1, bound_from)
      and is_next(commitments, due, earlier.end, later.start, bound_from)
  }
}

internal proof fn in_order(town: Town, pace: Pace, agenda: [Appointment], start: Int) {
  require can_be_kept(town, pace, agenda, start)
  claim every j in 0..agenda.size {
    every i in 0..j { agenda[i].end <= agenda[j].start }
  }
}
