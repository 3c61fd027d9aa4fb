// Adds up the time that characters spend at each place.

part proofs/occupancy

import ./diary { Diary, Entry }

// Every kind of stay counts, including time at home and time spent waiting.
pub data Occupancy {
  // Two people for an hour make 120.
  minutes: Int = 0,
  // The same minutes, by the hour of the day that they fell in.
  minutes_by_hour: [Int; 24] = [0; 24],
  // Stays with no trip between them are one visit, and so is the one that a diary begins with.
  visits: Int = 0,
  // The most people who were there in any one minute.
  peak: Int = 0,
}

// Returns the totals for each place.
pub fn tally(place_count: Size, diaries: [Diary]) -> List<Occupancy> {
  claim result.size == place_count
  claim every place, total in result { adds_up(total, diaries, place) }
  claim every place, total in result { is_peak(total.peak, diaries, place) }

  var totals = List.filled(place_count, Occupancy {})
  for done, diary in diaries {
    invariant every place, total in totals { adds_up(total, diaries[..done], place) }

    add_diary(edit totals, diary)
  }

  for place, door in take doors(place_count, diaries) { totals[place].peak = peak(door) }

  totals
}

fn add_diary(edit totals: [Occupancy], diary: Diary) {
  claim every place, total in totals {
    total.minutes
      == (old totals)[place].minutes + diary.entries.sum(entry => stay_minutes(entry, place))
  }

  claim every place, total in totals {
    total.minutes_by_hour.sum() - total.minutes
      == (old totals)[place].minutes_by_hour.sum() - (old totals)[place].minutes
  }

  claim every place, total in totals {
    every hour in 0..24 {
      total.minutes_by_hour[hour]
        == (old totals)[place].minutes_by_hour[hour]
          + diary.entries.sum(entry => stay_minutes_in(entry, place, hour))
    }
  }

  claim every place, total in totals {
    total.visits == (old totals)[place].visits + arrivals(diary, place)
  }

  for i, entry in diary.entries {
    :stay(place, _) = entry.kind else continue
    edit total = totals[place]
    total.minutes += entry.end - entry.start
    spread_over_hours(edit total.minutes_by_hour, entry)
    if i == 0 or diary.entries[i - 1].kind is :trip(_, _) { total.visits += 1 }
  }
}

fn spread_over_hours(edit minutes_by_hour: [Int; 24], entry: Entry) {
  proved require 0 <= entry.start < entry.end
  claim minutes_by_hour.sum() == (old minutes_by_hour).sum() + entry.end - entry.start
  claim every each in 0..24 {
    minutes_by_hour[each] == (old minutes_by_hour)[each] + minutes_in(entry.start, entry.end, each)
  }

  for hour in entry.start / 60..entry.end.ceil_div(60) {
    invariant minutes_by_hour.sum()
      == (old minutes_by_hour).sum() + (hour * 60).clamp(entry.start, entry.end) - entry.start
    invariant every each in 0..24 {
      minutes_by_hour[each]
        == (old minutes_by_hour)[each]
          + minutes_in(entry.start, (hour * 60).clamp(entry.start, entry.end), each)
    }

    proof add_hour(entry.start, max(entry.start, hour * 60), min(entry.end, hour * 60 + 60), hour)
    minutes_by_hour[hour % 24] += min(entry.end, hour * 60 + 60) - max(entry.start, hour * 60)
  }
}

// The moments at which stays at one place begin and end.
data Door { starts: List<Int> = [], ends: List<Int> = [] }

fn doors(place_count: Size, diaries: [Diary]) -> List<Door> {
  claim result.size == place_count
  claim every place, door in result {
    every minute: Int { door.inside(minute) == people_at(diaries, place, minute) }
  }

  var all = List.filled(place_count, Door {})
  for done, diary in diaries {
    invariant every place, door in all {
      every minute: Int {
        door.inside(minute) == people_at(diaries[..done], place, minute)
      }
    }

    for i, entry in diary.entries {
      invariant every place, door in all {
        every minute: Int {
          door.inside(minute)
            == people_at(diaries[..done], place, minute)
              + stays_at(diary.entries[..i], place, minute)
        }
      }

      :stay(place, _) = entry.kind else continue
      all[place].starts.push(entry.start)
      all[place].ends.push(entry.end)
    }
  }

  all
}

// Someone who leaves just as another arrives isn't there at the same time.
fn peak(take door: Door) -> Int {
  claim every minute: Int { (old door).inside(minute) <= result }
  claim result == 0 or any minute: Int { (old door).inside(minute) == result }

  door.starts.sort_by_int(start => start)
  door.ends.sort_by_int(end => end)
  prove every minute: Int { door.inside(minute) == (old door).inside(minute) }

  var most = 0, gone = 0
  for earlier, start in door.starts {
    invariant 0 <= gone <= door.ends.size and most >= 0
    invariant if earlier == 0 {
      gone == 0
    } else {
      gone == up_to(door.ends, door.starts[earlier - 1])
    }

    invariant every i in 0..earlier { i + 1 - up_to(door.ends, door.starts[i]) <= most }
    invariant most == 0 or any i in 0..earlier { most <= door.inside(door.starts[i]) }

    proof come_first(door.ends, start)
    proof come_first(door.starts, start)
    proof if earlier > 0 { come_first(door.ends, door.starts[earlier - 1]) }
    gone += door.ends[gone..].partition_point(end => end <= start)
    most = max(most, earlier + 1 - gone)
  }

  prove every minute: Int { door.inside(minute) <= most } by {
    come_first(door.starts, minute)
    spec begun = up_to(door.starts, minute)
    prove if begun > 0 {
      up_to(door.ends, door.starts[begun - 1]) <= up_to(door.ends, minute)
    }
  }

  most
}

// Whether a place's minutes and visits are the ones in the diaries.
pub spec fn adds_up(total: Occupancy, diaries: [Diary], place: Int) -> Bool {
  total.minutes == minutes_spent(diaries, place)
    and total.minutes_by_hour.sum() == total.minutes
    and total.visits == visits_to(diaries, place)
    and every hour in 0..24 {
      total.minutes_by_hour[hour] == minutes_spent_in(diaries, place, hour)
    }
}

// The length of all the stays at a place.
pub spec fn minutes_spent(diaries: [Diary], place: Int) -> Int {
  diaries.sum(diary => diary.entries.sum(entry => stay_minutes(entry, place)))
}

spec fn stay_minutes(entry: Entry, place: Int) -> Int {
  if entry.kind is :stay(here, _) and here == place { entry.end - entry.start } else { 0 }
}

// The minutes of those stays in which a clock showed this hour.
pub spec fn minutes_spent_in(diaries: [Diary], place: Int, hour: Int) -> Int {
  diaries.sum(diary => diary.entries.sum(entry => stay_minutes_in(entry, place, hour)))
}

spec fn stay_minutes_in(entry: Entry, place: Int, hour: Int) -> Int {
  if entry.kind is :stay(here, _) and here == place {
    minutes_in(entry.start, entry.end, hour)
  } else {
    0
  }
}

spec fn minutes_in(start: Int, end: Int, hour: Int) -> Int {
  range_list(start, end).count(minute => minute % 1440 / 60 == hour)
}

// How often someone came to a place, or began a diary there.
pub spec fn visits_to(diaries: [Diary], place: Int) -> Int {
  diaries.sum(diary => arrivals(diary, place))
}

spec fn arrivals(diary: Diary, place: Int) -> Int {
  range_list(0, diary.entries.size)
    .count(i => is_at(diary, i, place) and not is_at(diary, i - 1, place))
}

spec fn is_at(diary: Diary, i: Int, place: Int) -> Bool {
  diary.entries.get(i) is some(entry) and entry.kind is :stay(here, _) and here == place
}

// Whether this many people were at a place in some minute, and there were never more.
pub spec fn is_peak(most: Int, diaries: [Diary], place: Int) -> Bool {
  (every minute: Int { people_at(diaries, place, minute) <= most })
    and (most == 0 or any minute: Int { people_at(diaries, place, minute) == most })
}

spec fn people_at(diaries: [Diary], place: Int, minute: Int) -> Int {
  diaries.sum(diary => stays_at(diary.entries, place, minute))
}

spec fn stays_at(entries: [Entry], place: Int, minute: Int) -> Int {
  entries.count(
    entry => entry.kind is :stay(here, _) and here == place and entry.start <= minute < entry.end
  )
}
