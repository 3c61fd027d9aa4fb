// Why the totals by the hour and the peaks are right.

part of occupancy

proof fn add_hour(start: Int, from: Int, until: Int, hour: Int) {
  require 0 <= start <= from <= until, hour * 60 <= from, until <= hour * 60 + 60
  claim every each in 0..24 {
    minutes_in(start, until, each)
      == minutes_in(start, from, each) + if each == hour % 24 { until - from } else { 0 }
  }

  decreases until - from

  if from < until {
    add_hour(start, from, until - 1, hour)
    prove (until - 1) % 1440 / 60 == hour % 24
  }
}

// How many stays have begun by this minute, less how many have ended.
spec fn Door.inside(self, minute: Int) -> Int { up_to(@starts, minute) - up_to(@ends, minute) }

spec fn up_to(moments: [Int], minute: Int) -> Int { moments.count(moment => moment <= minute) }

// In a sorted list, the moments up to a minute are the first so many.
proof fn come_first(moments: [Int], minute: Int) {
  require moments.is_sorted()
  claim 0 <= up_to(moments, minute) <= moments.size
  claim every i, moment in moments { (moment <= minute) == (i < up_to(moments, minute)) }
}
