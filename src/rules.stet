// What every diary promises, in terms of the caller's own town and character. None of this is
// built. That a diary has no gaps, overlaps or jumps is claimed by its type.

import ./character { Character, Commitment, Need, from_the_first }
import ./diary { Diary, Entry }
import ./town { Pace, PlaceId, Town, TripTimes }

// As a diary's `end`, this cuts nothing short.
pub const unending = Int.max_value()

// Where a call begins to plan for a character. What comes earlier may have been planned for another
// town and cast.
pub spec data Outset {
  minute: Int,
  // Whether the last stay that had been planned was an outing. One that's `:finishing` doesn't say.
  is_after_outing: Bool,
}

// Nothing comes before a character's first diary.
pub spec fn first_outset(minute: Int) -> Outset { Outset { minute, is_after_outing: false } }

// Whether an entry is an outing, or was one before a change.
pub spec fn Outset.is_outing(self, entry: Entry) -> Bool {
  entry.kind is :stay(_, :outing(_)) or (@is_after_outing and entry.kind is :stay(_, :finishing))
}

pub spec fn follows_rules(
  town: Town,
  character: Character,
  diary: Diary,
  start: Int,
  end: Int,
) -> Bool {
  begins_with_stay(diary, start)
    and diary.end() == end
    and stays_on_for_outings(town, diary, first_outset(start))
    and every entry in diary.entries {
      takes_travel_time(town, character.pace, entry, end)
        and suits_need(town, character.needs, entry, end)
        and misses_no_commitment(town, character, entry, from_the_first)
        and is_labeled_truly(town, character, entry)
        and heeds_next_commitment(town, character, entry, entry.start, from_the_first)
    }
}

// Whether all that a character planned from the outset on keeps those rules, uncut. An entry that
// begins after `end` was planned before it, so it heeds the commitment that was next then.
pub spec fn plans_by_rules(
  town: Town,
  character: Character,
  plan: Diary,
  outset: Outset,
  end: Int,
  bound_from: Int,
) -> Bool {
  stays_on_for_outings(town, plan, outset) and every entry in plan.entries {
    if entry.end > outset.minute {
      part = part_since(entry, outset.minute)
      takes_travel_time(town, character.pace, part, unending)
        and suits_need(town, character.needs, part, unending)
        and is_labeled_truly(town, character, part)
        and heeds_next_commitment(town, character, part, min(part.start, end), bound_from)
    }
  }
}

pub spec fn part_since(entry: Entry, since: Int) -> Entry {
  Entry { ..entry, start: max(entry.start, since) }
}

pub spec fn begins_with_stay(diary: Diary, start: Int) -> Bool {
  diary.start() == start and diary.entries[0].kind is :stay(_, _)
}

// A trip takes the town's time at the character's pace, unless the diary ends first.
pub spec fn takes_travel_time(town: Town, pace: Pace, entry: Entry, end: Int) -> Bool {
  :trip(from, to) = entry.kind else return true
  entry.end == min(end, entry.start + town.spec_paced_minutes(pace, from, to))
}

// Whether this is a trip that takes the time from before a change, to a commitment that it would
// otherwise miss.
pub spec fn needs_old_time(
  town: Town,
  character: Character,
  entry: Entry,
  bound_from: Int,
  old_times: TripTimes,
) -> Bool {
  :trip(from, to) = entry.kind else return false
  to < old_times.town.places.size
    and entry.end == entry.start + old_times.town.spec_paced_minutes(old_times.pace, from, to)
    and any commitment in character.commitments {
      town.is_named(to, commitment.place)
        and any minute in entry.end
            ..entry.start + town.spec_paced_minutes(character.pace, from, to) {
              commitment.binds(minute, bound_from)
            }
    }
}

// An outing lasts as long as its need asks, at a place that serves the need and stays open. It
// has to stay open even for what the diary's end cuts off.
pub spec fn suits_need(town: Town, needs: [Need], entry: Entry, end: Int) -> Bool {
  :stay(place, :outing(index)) = entry.kind else return true
  index < needs.size
    and town.serves(place, needs[index].purpose)
    and entry.end == min(end, entry.start + needs[index].duration)
    and every minute in entry.start..entry.start + needs[index].duration {
      town.is_open_at(place, minute)
    }
}

// In each minute of a commitment, the character is at its place, and there for that commitment.
pub spec fn misses_no_commitment(
  town: Town,
  character: Character,
  entry: Entry,
  bound_from: Int,
) -> Bool {
  every index, commitment in character.commitments {
    every minute in entry.start..entry.end {
      if commitment.binds(minute, bound_from) {
        entry.kind is :stay(place, :commitment(kept))
          and kept == index
          and town.is_named(place, commitment.place)
      }
    }
  }
}

// A stay at home is at the character's own, a stay for a commitment is within its hours, a wait is
// where the character has some commitment, nobody stays on at home, and nobody plans to be
// finishing.
pub spec fn is_labeled_truly(town: Town, character: Character, entry: Entry) -> Bool {
  match entry.kind {
    :stay(place, :at_home) => town.is_named(place, character.home)
    :stay(_, :commitment(index)) => index < character.commitments.size
      and every minute in entry.start..entry.end {
        character.commitments[index].hours.covers(minute)
      }
    :stay(_, :finishing) => false
    :stay(place, :staying_on) => not town.is_named(place, character.home)
    :stay(place, :waiting) => any commitment in character.commitments {
      town.is_named(place, commitment.place)
    }
    else => true
  }
}

// An entry's number is that of a need that lasts so long, or of a commitment with those hours. This
// holds whichever town and cast the entry was planned for.
pub spec fn is_numbered_truly(character: Character, entry: Entry) -> Bool {
  match entry.kind {
    :stay(_, :outing(index)) =>
      character.needs.get(index) is some(need) and entry.end - entry.start <= need.duration
    :stay(_, :commitment(index)) => character.commitments.get(index) is some(commitment)
      and every minute in entry.start..entry.end { commitment.hours.covers(minute) }
    else => true
  }
}

// From the outset on, nobody stays on except to go straight to an outing, or after an outing in a
// place that has closed.
pub spec fn stays_on_for_outings(town: Town, diary: Diary, outset: Outset) -> Bool {
  every i, entry in diary.entries {
    if entry.end > outset.minute and entry.kind is :stay(place, :staying_on) {
      is_outing_next(diary, i)
        and i > 0
        and if outset.is_outing(diary.entries[i - 1]) {
          every minute in entry.start..entry.end { town.is_open_at(place, minute) }
        }
    }
  }
}

// Whether the first stay after this entry is an outing, unless the diary ends first.
pub spec fn is_outing_next(diary: Diary, i: Int) -> Bool {
  next = diary.entries.get(i + 1) else return true
  if next.kind is :stay(_, activity) { return activity is :outing(_) }
  after_trip = diary.entries.get(i + 2) else return true
  after_trip.kind is :stay(_, :outing(_))
}

// A whole outing leaves time for the trip to the next commitment, a wait is at that commitment's
// place, and staying on isn't. The commitment is the next from `now`, and may be any time after the
// diary's end.
pub spec fn heeds_next_commitment(
  town: Town,
  character: Character,
  entry: Entry,
  now: Int,
  bound_from: Int,
) -> Bool {
  every commitment in character.commitments {
    every minute: Int {
      if is_next(character.commitments, commitment, now, minute, bound_from) {
        any there in 0..town.places.size {
          town.is_named(there, commitment.place) and heeds(town, character, entry, there, minute)
        }
      }
    }
  }
}

// Whether an entry allows for having to be `there` at this minute.
pub spec fn heeds(
  town: Town,
  character: Character,
  entry: Entry,
  there: PlaceId,
  minute: Int,
) -> Bool {
  match entry.kind {
    :stay(place, :outing(index)) => character.needs.get(index) is some(need)
      and entry.start + need.duration + town.spec_paced_minutes(character.pace, place, there)
        <= minute
    :stay(place, :waiting) => place == there
    :stay(place, :staying_on) => place != there
    else => true
  }
}

// Whether this minute of this commitment is the first that any of them has from `now` on.
pub spec fn is_next(
  all: [Commitment],
  commitment: Commitment,
  now: Int,
  minute: Int,
  bound_from: Int,
) -> Bool {
  minute >= now and commitment.binds(minute, bound_from) and every other in all {
    every earlier in now..minute { not other.binds(earlier, bound_from) }
  }
}

// Whether the town has the character's home, and some place for each of its needs.
pub spec fn has_all_it_needs(town: Town, character: Character) -> Bool {
  town.has_place(character.home)
    and every need in character.needs { town.has_purpose(need.purpose) }
}

// Whether there's a reason to refuse a character, from `start` on.
pub spec fn is_impossible(town: Town, character: Character, start: Int, bound_from: Int) -> Bool {
  not town.has_place(character.home)
    or (any need in character.needs { not town.has_purpose(need.purpose) })
    or cannot_be_kept(town, character.pace, character.commitments, start, bound_from)
}

pub spec fn cannot_be_kept(
  town: Town,
  pace: Pace,
  commitments: [Commitment],
  start: Int,
  bound_from: Int,
) -> Bool {
  (any commitment in commitments { not town.has_place(commitment.place) })
    or any i, earlier in commitments {
      any j, later in commitments {
        i != j and clashes(town, pace, commitments, earlier, later, start, bound_from)
      }
    }
}

// Whether a minute of one commitment is also a minute of another, or is followed by one too soon
// for the trip, with no commitment between them.
pub spec fn clashes(
  town: Town,
  pace: Pace,
  all: [Commitment],
  earlier: Commitment,
  later: Commitment,
  start: Int,
  bound_from: Int,
) -> Bool {
  from = town.find(earlier.place) else return false
  to = town.find(later.place) else return false
  any last: Int {
    last >= start
      and earlier.binds(last, bound_from)
      and (later.binds(last, bound_from)
        or any first in last + 1..=last + town.spec_paced_minutes(pace, from, to) {
          is_next(all, later, last + 1, first, bound_from)
        })
  }
}
