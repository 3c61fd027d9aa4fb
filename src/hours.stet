// Times on a clock and a calendar, which say when a place is open and when a commitment is held.
//
// A moment is a count of minutes since the midnight that begins day 0, which is a Monday.

pub const minutes_per_day = 1440

// Minutes since midnight.
pub type TimeOfDay = Int where 0 <= it < minutes_per_day

// The upper bounds are thousands of years, and are only here to keep sums from overflowing.
pub type Day = Int where 0 <= it < 1 << 32
pub type Minutes = Int where 1 <= it < 1 << 32

// How many minutes ahead to look for a place to open.
pub type Wait = Int where 0 <= it <= minutes_per_day

pub type Weekday = monday | tuesday | wednesday | thursday | friday | saturday | sunday
pub type Days = weekly(List<Weekday>) | once(Day)

// A stretch of time that begins on each of some days. If `until` isn't later than `from`, it's a
// time on the next day, so equal times make 24 hours.
pub data Hours { days: Days, from: TimeOfDay, until: TimeOfDay }

// The minutes from `start` up to, but not including, `end`.
internal data Span { start: Int, end: Int }

// The days from `first` up to, but not including, `after`.
pub data Period { first: Day, after: Day } where first < after

pub fn Period.start(self) -> Int { @first * minutes_per_day }
pub fn Period.end(self) -> Int { @after * minutes_per_day }

pub fn Hours.weekly(days: [Weekday], from: TimeOfDay, until: TimeOfDay) -> Hours {
  claim result.from == from and result.until == until
  claim every day: Int {
    result.days.includes(day) == any weekday in days { falls_on(day, weekday) }
  }

  Hours { days: :weekly(copy days), from, until }
}

pub fn Hours.daily(from: TimeOfDay, until: TimeOfDay) -> Hours {
  claim result.from == from and result.until == until
  claim every day: Int { result.days.includes(day) }

  Hours.weekly(Weekday.all, from, until)
}

pub fn Hours.weekdays(from: TimeOfDay, until: TimeOfDay) -> Hours {
  claim result.from == from and result.until == until
  claim every day: Int { result.days.includes(day) == (day.floor_mod(7) < 5) }

  Hours.weekly([:monday, :tuesday, :wednesday, :thursday, :friday], from, until)
}

pub fn Hours.weekends(from: TimeOfDay, until: TimeOfDay) -> Hours {
  claim result.from == from and result.until == until
  claim every day: Int { result.days.includes(day) == (day.floor_mod(7) >= 5) }

  Hours.weekly([:saturday, :sunday], from, until)
}

pub fn Hours.once(day: Day, from: TimeOfDay, until: TimeOfDay) -> Hours {
  claim result.from == from and result.until == until
  claim every other: Int { result.days.includes(other) == (other == day) }

  Hours { days: :once(day), from, until }
}

fn weekday_of(day: Int) -> Weekday {
  claim falls_on(day, result)

  Weekday.all[day.floor_mod(7)]
}

fn Days.has(self, day: Int) -> Bool {
  claim result == @includes(day)

  match self {
    :weekly(weekdays) => weekdays.has(weekday_of(day))
    :once(date) => day == date
  }
}

// Returns the first of these days that isn't before this one.
fn Days.first_from(self, day: Int) -> Int? {
  claim if result is some(first) { first >= day and @includes(first) }
  claim every later: Int {
    if later >= day and @includes(later) { result is some(first) and first <= later }
  }

  if self is :once(date) {
    return if date >= day { date } else { none }
  }

  for later in day..day + 7 {
    if @has(later) { return later }
  }

  none
}

// Returns the first day on which a stretch begins at this minute or later.
internal fn Hours.first_day_from(self, minute: Int) -> Int? {
  claim if result is some(first) { first * 1440 + @from >= minute and @days.includes(first) }
  claim every later: Int {
    if later * 1440 + @from >= minute and @days.includes(later) {
      result is some(first) and first <= later
    }
  }

  @days.first_from((minute - @from).ceil_div(minutes_per_day))
}

// What a person with a clock and a calendar would say. The claims use it, and the code doesn't.
pub spec fn Hours.covers(self, minute: Int) -> Bool {
  day = minute.floor_div(1440)
  time = minute.floor_mod(1440)
  if @from < @until { return @days.includes(day) and @from <= time < @until }
  (@days.includes(day) and time >= @from) or (@days.includes(day - 1) and time < @until)
}

// When the stretch that covers this minute began.
pub spec fn Hours.began(self, minute: Int) -> Int { minute - (minute - @from).floor_mod(1440) }

pub spec fn Days.includes(self, day: Int) -> Bool {
  match self {
    :weekly(weekdays) => any weekday in weekdays { falls_on(day, weekday) }
    :once(date) => day == date
  }
}

pub spec fn falls_on(day: Int, weekday: Weekday) -> Bool {
  day.floor_mod(7) == match weekday {
    :monday => 0
    :tuesday => 1
    :wednesday => 2
    :thursday => 3
    :friday => 4
    :saturday => 5
    :sunday => 6
  }
}

// Returns the stretch that begins on this day, if one does.
fn Hours.span_on(self, day: Int) -> Span? {
  claim if result is some(span) { span.start < span.end }
  claim if result is some(span) {
    every minute in span.start..span.end { @covers(minute) and @began(minute) == span.start }
  }

  if not @days.has(day) { return none }
  last_day = if @from < @until { day } else { day + 1 }
  Span { start: day * minutes_per_day + @from, end: last_day * minutes_per_day + @until }
}

// Returns the one stretch of hours that are given by date, or none if they're weekly.
internal fn Hours.only_span(self) -> Span? {
  claim if result is some(span) {
    span.start < span.end
      and every minute: Int { @covers(minute) == (span.start <= minute < span.end) }
  }

  if @days is :once(date) { @span_on(date) } else { none }
}

// Returns the stretches that fall in the days from `first` up to `after`, counting one from the
// night before.
internal fn Hours.spans(self, first: Day, after: Int) -> List<Span> {
  claim every span in result {
    max(span.start, first * 1440) < span.end and span.start < after * 1440
  }

  claim every j, later in result {
    every i in 0..j { result[i].end <= later.start }
  }

  claim every span in result {
    every minute in span.start..span.end { @covers(minute) and @began(minute) == span.start }
  }

  claim every minute in first * 1440..after * 1440 {
    if @covers(minute) {
      any span in result { span.start <= minute < span.end }
    }
  }

  // A single date may be millions of years away, so this skips the days in between.
  var spans = List<Span>(), day = first - 1
  while @days.first_from(day) is some(next) and next < after {
    invariant every span in spans { span.end <= day * 1440 + @from }
    invariant every minute in first * 1440..day * 1440 + @from {
      if @covers(minute) {
        any span in spans { span.start <= minute < span.end }
      }
    }

    decreases after - day

    if @span_on(next) is some(span) and span.end > first * minutes_per_day { spans.push(span) }
    day = next + 1
  }

  spans
}

// Returns the first minute after this one at which a stretch begins, if it's within the wait.
internal fn Hours.next_start(self, minute: Int, wait: Wait) -> Int? {
  claim if result is some(start) { minute < start <= minute + wait }
  claim every later in minute + 1..=minute + wait {
    if @covers(later) and not @covers(later - 1) { result == later }
  }

  day = (minute - @from).floor_div(minutes_per_day) + 1
  if day * minutes_per_day + @from <= minute + wait { @span_on(day)?.start } else { none }
}

// Returns the stretch that is under way at this minute, if one is.
internal fn Hours.span_at(self, minute: Int) -> Span? {
  claim (result is not none) == @covers(minute)
  claim if result is some(span) {
    minute < span.end and every later in minute..span.end { @covers(later) }
  }

  span = try @span_on((minute - @from).floor_div(minutes_per_day))
  if minute < span.end { span } else { none }
}

// Writes a moment as in "day 8 (tuesday) 09:05".
internal fn moment_text(minute: Int) -> Text {
  day = minute.floor_div(minutes_per_day)
  "day {day} ({weekday_of(day).name}) {clock_text(minute)}"
}

pub fn clock_text(minute: Int) -> Text {
  time = minute.floor_mod(minutes_per_day)
  "{(time / 60).zero_pad(2)}:{(time % 60).zero_pad(2)}"
}
