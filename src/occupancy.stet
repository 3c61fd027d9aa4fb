// Adds up the time that characters spend at each place.

import ./diary { Diary, Entry }

// Every kind of stay counts, including time at home and time spent waiting.
pub data Occupancy {
  // Two people for an hour make 120.
  minutes: Int = 0,
  // The same minutes, by the hour of the day that they fell in.
  minutes_by_hour: [Int; 24] = [0; 24],
  // Stays with no trip between them are one visit, and so is the one that a diary begins with.
  visits: Int = 0,
  // The most people who were there in any one minute.
  peak: Int = 0,
}

// Returns the totals for each place.
pub fn tally(place_count: Size, diaries: [Diary]) -> List<Occupancy> {
  claim result.size == place_count
  claim every place, total in result { total.minutes == minutes_spent(diaries, place) }

  var totals = List.filled(place_count, Occupancy {})
  for diary in diaries { add_diary(edit totals, diary) }
  for place, door in take doors(place_count, diaries) { totals[place].peak = peak(door) }
  totals
}

fn add_diary(edit totals: [Occupancy], diary: Diary) {
  claim every place, total in totals {
    total.minutes
      == (old totals)[place].minutes + diary.entries.sum(entry => minutes_at(entry, place))
  }

  for i, entry in diary.entries {
    :stay(place, _) = entry.kind else continue
    edit total = totals[place]
    total.minutes += entry.end - entry.start
    spread_over_hours(edit total.minutes_by_hour, entry)
    if i == 0 or diary.entries[i - 1].kind is :trip(_, _) { total.visits += 1 }
  }
}

fn spread_over_hours(edit minutes_by_hour: [Int; 24], entry: Entry) {
  for hour in entry.start / 60..entry.end.ceil_div(60) {
    minutes_by_hour[hour % 24] += min(entry.end, hour * 60 + 60) - max(entry.start, hour * 60)
  }
}

// The moments at which stays at one place begin and end.
data Door { starts: List<Int> = [], ends: List<Int> = [] }

fn doors(place_count: Size, diaries: [Diary]) -> List<Door> {
  var all = List.filled(place_count, Door {})
  for diary in diaries {
    for entry in diary.entries {
      :stay(place, _) = entry.kind else continue
      all[place].starts.push(entry.start)
      all[place].ends.push(entry.end)
    }
  }

  all
}

// Someone who leaves just as another arrives isn't there at the same time.
fn peak(take door: Door) -> Int {
  door.starts.sort_by_int(start => start)
  door.ends.sort_by_int(end => end)

  var most = 0, gone = 0
  for earlier, start in door.starts {
    gone += door.ends[gone..].partition_point(end => end <= start)
    most = max(most, earlier + 1 - gone)
  }

  most
}

// The length of all the stays at a place.
pub spec fn minutes_spent(diaries: [Diary], place: Int) -> Int {
  diaries.sum(diary => diary.entries.sum(entry => minutes_at(entry, place)))
}

spec fn minutes_at(entry: Entry, place: Int) -> Int {
  if entry.kind is :stay(here, _) and here == place { entry.end - entry.start } else { 0 }
}
