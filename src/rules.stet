// What every diary promises, in terms of the caller's own town and character. None of this is
// built. That a diary has no gaps, overlaps or jumps is claimed by its type.

import ./character { Character, Need }
import ./diary { Diary, Entry }
import ./town { Town }

pub spec fn follows_rules(town: Town, character: Character, diary: Diary, end: Int) -> Bool {
  diary.end() == end and every entry in diary.entries {
    takes_travel_time(town, entry, end)
      and suits_need(town, character.needs, entry, end)
      and misses_no_commitment(town, character, entry)
      and is_labeled_truly(town, character, entry)
  }
}

// A trip takes its travel time, unless the diary ends first.
pub spec fn takes_travel_time(town: Town, entry: Entry, end: Int) -> Bool {
  :trip(from, to) = entry.kind else return true
  entry.end == min(end, entry.start + town.travel_time(from, to))
}

// An outing lasts as long as its need asks, at a place that serves the need and stays open.
pub spec fn suits_need(town: Town, needs: [Need], entry: Entry, end: Int) -> Bool {
  :stay(place, :outing(index)) = entry.kind else return true
  index < needs.size
    and town.serves(place, needs[index].purpose)
    and entry.end == min(end, entry.start + needs[index].duration)
    and every minute in entry.start..entry.end { town.is_open_at(place, minute) }
}

// In each minute of a commitment, the character is at its place, and there for that commitment.
pub spec fn misses_no_commitment(town: Town, character: Character, entry: Entry) -> Bool {
  every index, commitment in character.commitments {
    every minute in entry.start..entry.end {
      if commitment.hours.covers(minute) {
        entry.kind is :stay(place, :commitment(kept))
          and kept == index
          and town.is_named(place, commitment.place)
      }
    }
  }
}

// A stay at home is at the character's own, and a stay for a commitment is within its hours.
pub spec fn is_labeled_truly(town: Town, character: Character, entry: Entry) -> Bool {
  match entry.kind {
    :stay(place, :at_home) => town.is_named(place, character.home)
    :stay(_, :commitment(index)) => index < character.commitments.size
      and every minute in entry.start..entry.end {
        character.commitments[index].hours.covers(minute)
      }
    else => true
  }
}
