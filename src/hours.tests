fn covers_hours(hours: [Hours], day: Int, from_hour: Int, until_hour: Int) -> Bool {
  midnight = day * 1440
  cover_all(hours, Span { start: midnight + from_hour * 60, end: midnight + until_hour * 60 })
}

test "hours include their first minute and not their last" {
  shop = [Hours.daily(540, 1020)]
  expect cover_all(shop, Span { start: 540, end: 1020 })
  expect not cover_all(shop, Span { start: 539, end: 600 })
  expect not cover_all(shop, Span { start: 600, end: 1021 })
}

test "day 0 is a Monday, and weeks repeat" {
  day = each(0..15)
  is_weekend = day is 5 | 6 | 12 | 13
  expect covers_hours([Hours.weekends(540, 1020)], day, 9, 17) == is_weekend
  expect covers_hours([Hours.weekdays(540, 1020)], day, 9, 17) == not is_weekend
  expect covers_hours([Hours.once(3, 540, 1020)], day, 9, 17) == (day == 3)
}

test "hours that pass midnight belong to the day on which they begin" {
  club = [Hours.weekly([:sunday], 1320, 120)]
  expect covers_hours(club, 6, 22, 26)
  expect not covers_hours(club, 6, 0, 1)
  expect covers_hours(club, 0, 0, 2)
}

test "hours that touch run together, and a minute's gap parts them" {
  expect covers_hours([Hours.daily(720, 1020), Hours.daily(540, 720)], 0, 9, 17)
  expect not covers_hours([Hours.daily(721, 1020), Hours.daily(540, 720)], 0, 9, 17)
  expect covers_hours([Hours.daily(300, 300)], 0, 0, 500)
  expect not covers_hours([], 0, 9, 10)
}

expect moment_text(8 * 1440 + 545) == "day 8 (tuesday) 09:05"
expect moment_text(-60) == "day -1 (sunday) 23:00"
