// A place's opening hours, arranged so that looking up a minute takes no longer for more dates.

import ./hours { Hours, Span, Wait, minutes_per_day }

// A date may be millions of years away, so the index has at most this many days for each stretch.
// Any that are past its end are found by binary search.
const indexed_days_per_span = 64

internal type Timetable {
  weekly: List<Hours>,
  // These are in order, and any that overlapped or touched have been joined.
  dated: List<Span>,
  // For each day from day 0, how many of those are over when it begins.
  over_by_day: List<Size>,
}
  claim are_apart(@dated)
  claim every day, count in @over_by_day { are_over(@dated, count, day * 1440) }

internal fn Timetable.new(open: [Hours]) -> Timetable {
  claim result.is_for(open)

  var weekly = List<Hours>(), dated = List<Span>()
  for done, hours in open {
    invariant every minute: Int {
      (weekly.any(each => each.covers(minute)) or has_minute(dated, minute))
        == open[..done].any(each => each.covers(minute))
    }

    if hours.only_span() is some(span) { dated.push(span) } else { weekly.push(hours) }
  }

  apart = joined(dated)
  Timetable { weekly, over_by_day: index_by_day(apart), dated: apart }
}

fn index_by_day(spans: [Span]) -> List<Size> {
  proved require are_apart(spans)
  claim every day, count in result { are_over(spans, count, day * 1440) }

  last = spans.last() else return []
  days = min(last.end.ceil_div(minutes_per_day) + 1, indexed_days_per_span * spans.size)
  List.filled_by(days, day => spans.partition_point(span => span.end <= day * minutes_per_day))
}

fn joined(take spans: List<Span>) -> List<Span> {
  proved require every span in spans { span.start < span.end }
  claim are_apart(result)
  claim every minute: Int { has_minute(result, minute) == has_minute(old spans, minute) }

  spans.sort_by_int(span => span.start)
  var apart = List<Span>()
  for done, span in spans {
    invariant every each in apart { done > 0 and each.start <= spans[done - 1].start }
    invariant every minute: Int {
      has_minute(apart, minute) == has_minute(spans[..done], minute)
    }

    if apart.last() is some(last) and span.start <= last.end {
      apart[apart.size - 1].end = max(last.end, span.end)
    } else {
      apart.push(span)
    }
  }

  apart
}

// Returns the dated stretches that aren't over at this minute.
inline fn Timetable.dated_from(self, minute: Int) -> [Span] {
  claim result == @dated.last_items(result.size)
    and are_over(@dated, @dated.size - result.size, minute)

  if @dated.is_empty() { return [] }
  day = minute.floor_div(minutes_per_day)
  least = @over_by_day.get(min(day, @over_by_day.size - 1)) else 0
  most = @over_by_day.get(day + 1) else @dated.size
  @dated[least + @dated[least..most].partition_point(span => span.end <= minute)..]
}

// Whether the place is open in every minute of the span.
internal fn Timetable.covers_all(self, span: Span) -> Bool {
  claim result == every minute in span.start..span.end { @covers(minute) }

  var reached = span.start
  while reached < span.end {
    decreases span.end - reached

    reached = @end_of_stretch_at(reached) else return false
  }

  true
}

fn Timetable.end_of_stretch_at(self, minute: Int) -> Int? {
  claim (result is not none) == @covers(minute)
  claim if result is some(end) {
    minute < end and every later in minute..end { @covers(later) }
  }

  for hours in @weekly {
    if hours.span_at(minute) is some(span) { return span.end }
  }

  span = try @dated_from(minute).first()
  if span.start <= minute { span.end } else { none }
}

// Returns the first minute after this one at which a stretch begins, if it's within the wait.
internal fn Timetable.next_start(self, minute: Int, wait: Wait) -> Int? {
  claim if result is some(start) { minute < start <= minute + wait }
  claim every later in minute + 1..=minute + wait {
    if @covers(later) and not @covers(later - 1) { result is some(start) and start <= later }
  }

  var first: Int? = none
  if @dated_from(minute).first_where(each => each.start > minute) is some(span)
      and span.start <= minute + wait {
    first = span.start
  }

  for hours in @weekly {
    if hours.next_start(minute, wait) is some(start) { first = min(start, first else start) }
  }

  first
}

internal spec fn Timetable.covers(self, minute: Int) -> Bool {
  @weekly.any(hours => hours.covers(minute)) or has_minute(@dated, minute)
}

// Whether it has just the minutes of these hours.
internal spec fn Timetable.is_for(self, open: [Hours]) -> Bool {
  every minute: Int { @covers(minute) == open.any(hours => hours.covers(minute)) }
}

spec fn has_minute(spans: [Span], minute: Int) -> Bool {
  any span in spans { span.start <= minute < span.end }
}

spec fn are_apart(spans: [Span]) -> Bool {
  every j, later in spans {
    later.start < later.end and every i in 0..j { spans[i].end < later.start }
  }
}

// Whether just the first so many stretches are over at this minute.
spec fn are_over(spans: [Span], count: Int, minute: Int) -> Bool {
  0 <= count <= spans.size and every i, span in spans { (i < count) == (span.end <= minute) }
}
