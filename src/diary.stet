// One character's unbroken record of stays and trips.

import ./hours { Day, minutes_per_day }
import ./town { PlaceId }

// Why a character is at a place. The numbers are positions in the character's own lists.
pub type Activity =
  | at_home
  | commitment(index: Size)
  | outing(need: Size)
  | waiting     // It's early for a commitment, and has no time to go home or is soon going out.
  | staying_on  // It's soon going out, from neither its home nor its next commitment's place.
  | finishing   // It had set about an outing or a commitment that a change has removed or altered.

pub type Kind = stay(place: PlaceId, activity: Activity) | trip(from: PlaceId, to: PlaceId)

// The minutes from `start` up to, but not including, `end`.
pub data Entry { start: Int, end: Int, kind: Kind }

// A diary has no gaps, overlaps or jumps. One that carries a run on may begin with a trip.
pub type Diary { pub readonly entries: List<Entry> }
  claim @entries.size > 0 and @entries[0].start >= 0
  claim every entry in @entries { entry.start < entry.end }
  claim every i in 1..@entries.size {
    @entries[i].start == @entries[i - 1].end and leads_to(@entries[i - 1].kind, @entries[i].kind)
  }

// Whether one entry may come straight after another.
pub spec fn leads_to(earlier: Kind, later: Kind) -> Bool {
  match (earlier, later) {
    (:stay(here, _), :stay(there, _)) => there == here
    (:stay(here, _), :trip(from, to)) => from == here and to != here
    (:trip(_, to), :stay(there, _)) => there == to
    (:trip(_, _), :trip(_, _)) => false
  }
}

internal fn Diary.new(place: PlaceId, activity: Activity, start: Int, until: Int) -> Diary {
  proved require 0 <= start < until

  Diary { entries: [Entry { start, end: until, kind: :stay(place, activity) }] }
}

// The first minute that the diary covers.
pub fn Diary.start(self) -> Int { @entries[0].start }

// The first minute that the diary doesn't cover.
pub fn Diary.end(self) -> Int {
  claim result == @entries[@entries.size - 1].end

  @last().end
}

internal fn Diary.last(self) -> Entry { @entries[@entries.size - 1] }

// Returns the stay or trip that this minute belongs to, or none if it's outside the diary.
pub fn Diary.at(self, minute: Int) -> Entry? {
  claim (result is not none) == (@start() <= minute < @end())
  claim if result is some(found) { @entries.has(found) and found.start <= minute < found.end }
  claim every entry in @entries {
    if entry.start <= minute < entry.end { result == entry }
  }

  if minute < @start() { return none }
  @entries.get(@entries.partition_point(entry => entry.end <= minute))
}

// Returns one day's itinerary. An entry that passes either midnight is trimmed to the day.
pub fn Diary.day(self, day: Day) -> List<Entry> {
  claim every entry in result { day * 1440 <= entry.start < entry.end <= (day + 1) * 1440 }
  claim every i in 1..result.size { result[i].start == result[i - 1].end }
  claim every piece in result {
    any entry in @entries { is_trimmed(piece, entry, day * 1440, (day + 1) * 1440) }
  }

  claim every entry in @entries {
    if entry.end > day * 1440 and entry.start < (day + 1) * 1440 {
      any piece in result { is_trimmed(piece, entry, day * 1440, (day + 1) * 1440) }
    }
  }

  start = day * minutes_per_day
  end = start + minutes_per_day

  proof is_in_order(self)
  first = @entries.partition_point(entry => entry.end <= start)
  after = @entries.partition_point(entry => entry.start < end)
  @entries[first..after].map(entry => Entry {
    ..entry,
    start: max(entry.start, start),
    end: min(entry.end, end),
  })
}

pub spec fn is_trimmed(piece: Entry, entry: Entry, start: Int, end: Int) -> Bool {
  piece.kind == entry.kind
    and piece.start == max(entry.start, start)
    and piece.end == min(entry.end, end)
}

// Leaves just the minutes from `start` up to `end`.
internal fn Diary.trim(edit self, start: Int, end: Int) {
  proved require @start() <= start < end <= @end()
  claim @is_part_of(old self, start, end)

  proof is_in_order(self)
  first = @entries.partition_point(entry => entry.end <= start)
  after = @entries.partition_point(entry => entry.start < end)
  @entries[first].start = start
  @entries[after - 1].end = end
  @entries.truncate(after)
  @entries.remove_range(0, first)
}

// Whether these are the entries that a longer diary has from `start` up to `end`.
pub spec fn Diary.is_part_of(self, whole: Diary, start: Int, end: Int) -> Bool {
  @start() == start and @end() == end and any first in 0..=whole.entries.size - @entries.size {
    every i, piece in @entries { is_trimmed(piece, whole.entries[first + i], start, end) }
  }
}

// Returns the entry that this minute belongs to and those after it, untrimmed.
internal fn Diary.onward(self, minute: Int) -> Diary {
  proved require @start() <= minute < @end()
  claim result.is_end_of(self, minute)

  Diary { entries: copy @entries[@entries.partition_point(entry => entry.end <= minute)..] }
}

pub spec fn Diary.is_end_of(self, whole: Diary, minute: Int) -> Bool {
  @entries == whole.entries.last_items(@entries.size) and @start() <= minute < @entries[0].end
}

// Whether this is an earlier diary with more after it, which may lengthen its last stay.
pub spec fn Diary.extends(self, earlier: Diary) -> Bool {
  @entries.size >= earlier.entries.size and every i, entry in earlier.entries {
    @entries[i].start == entry.start
      and @entries[i].kind == entry.kind
      and if i + 1 < earlier.entries.size or entry.kind is :stay(_, :outing(_)) {
        @entries[i].end == entry.end
      } else {
        @entries[i].end >= entry.end
      }
  }
}

// Fills the time from the diary's end up to `until`. More of the same lengthens the last entry,
// except that each outing gets its own.
internal fn Diary.add(edit self, kind: Kind, until: Int) {
  proved require until > @end() and leads_to(@last().kind, kind)
  claim every since: Int {
    if since <= old @end() {
      @outings_after(since) == (old self).outings_after(since) + outing_in(kind)
    }
  }

  if kind == @last().kind and kind is not :stay(_, :outing(_)) {
    @entries[@entries.size - 1].end = until
  } else {
    @entries.push(Entry { start: @end(), end: until, kind })
  }
}

// Gives each stay a new activity.
internal fn Diary.relabel(edit self, label: pure fn(Activity) -> Activity) {
  claim @entries.size == old @entries.size and every i, entry in old @entries {
    @entries[i] == match entry.kind {
      :stay(place, activity) => Entry { ..entry, kind: :stay(place, label(activity)) }
      :trip(_, _) => entry
    }
  }

  @entries = @entries.map(entry => match entry.kind {
    :stay(place, activity) => Entry { ..entry, kind: :stay(place, label(activity)) }
    :trip(_, _) => entry
  })
}

// The place of each outing that ends after this minute, in order.
internal spec fn Diary.outings_after(self, since: Int) -> [PlaceId] {
  @entries.flat_map(entry => if entry.end > since { outing_in(entry.kind) } else { [] })
}

internal spec fn outing_in(kind: Kind) -> [PlaceId] {
  if kind is :stay(place, :outing(_)) { [place] } else { [] }
}

internal proof fn has_no_outing_after(diary: Diary, since: Int) {
  require every entry in diary.entries {
    entry.end <= since or entry.kind is not :stay(_, :outing(_))
  }

  claim diary.outings_after(since) == []
}

internal proof fn is_in_order(diary: Diary) {
  claim every entry in diary.entries { diary.start() <= entry.start < entry.end <= diary.end() }
  claim every j, later in diary.entries {
    every i in 0..j { diary.entries[i].end <= later.start }
  }
}
