fn covers_hours(hours: [Hours], day: Int, from_hour: Int, until_hour: Int) -> Bool {
  midnight = day * 1440
  Timetable.new(hours)
    .covers_all(Span { start: midnight + from_hour * 60, end: midnight + until_hour * 60 })
}

test "hours include their first minute and not their last" {
  shop = Timetable.new([Hours.daily(540, 1020)])
  expect shop.covers_all(Span { start: 540, end: 1020 })
  expect not shop.covers_all(Span { start: 539, end: 600 })
  expect not shop.covers_all(Span { start: 600, end: 1021 })
}

test "day 0 is a Monday, and weeks repeat" {
  day = each(0..15)
  is_weekend = day is 5 | 6 | 12 | 13
  expect covers_hours([Hours.weekends(540, 1020)], day, 9, 17) == is_weekend
  expect covers_hours([Hours.weekdays(540, 1020)], day, 9, 17) == not is_weekend
  expect covers_hours([Hours.once(3, 540, 1020)], day, 9, 17) == (day == 3)
}

test "hours that pass midnight belong to the day on which they begin" {
  club = [Hours.weekly([:sunday], 1320, 120)]
  expect covers_hours(club, 6, 22, 26)
  expect not covers_hours(club, 6, 0, 1)
  expect covers_hours(club, 0, 0, 2)
}

test "hours that touch run together, and a minute's gap parts them" {
  expect covers_hours([Hours.daily(720, 1020), Hours.daily(540, 720)], 0, 9, 17)
  expect not covers_hours([Hours.daily(721, 1020), Hours.daily(540, 720)], 0, 9, 17)
  expect covers_hours([Hours.daily(300, 300)], 0, 0, 500)
  expect not covers_hours([], 0, 9, 10)
}

test "dates in any order are joined where they overlap or touch, even across a midnight" {
  open = [
    Hours.once(1, 60, 120),
    Hours.once(1, 121, 180),
    Hours.once(0, 1380, 60),
    Hours.once(1, 10, 20),
  ]
  expect Timetable.new(open).dated
    == [Span { start: 1380, end: 1560 }, Span { start: 1561, end: 1620 }]
}

test "dated hours and weekly ones run together" {
  open = [Hours.once(2, 600, 720), Hours.daily(540, 600), Hours.daily(720, 1020)]
  day = each(1..4)
  expect covers_hours(open, day, 9, 17) == (day == 2)
}

test "a date is found however far it is past the others" {
  last = (1 << 32) - 1
  open = [
    Hours.once(last, 1380, 60),
    Hours.once(0, 540, 600),
    Hours.once(each(191, 192, 5000), 1380, 60),
  ]
  timetable = Timetable.new(open)
  expect timetable.over_by_day.size == 192
  for span in open.filter_map(hours => hours.only_span()) {
    expect timetable.covers_all(span)
      and not timetable.covers_all(Span { ..span, end: span.end + 1 })
    expect timetable.next_start(span.start - 100, 100) == span.start
    expect timetable.next_start(span.start - 100, 99) is none
  }
}
