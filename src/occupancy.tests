type Arrival = Int where 10 < it < 1440

// Someone who lives at place 0, and has two outings in a row at place 1, of 20 minutes each.
fn visitor(arrival: Arrival) -> Diary {
  var diary = Diary.new(0, :at_home, start: 0, until: arrival - 10)
  diary.add(:trip(0, 1), arrival)
  diary.add(:stay(1, :outing(0)), arrival + 20)
  diary.add(:stay(1, :outing(1)), arrival + 40)
  diary
}

test "stays are counted and trips aren't" {
  totals = tally(3, [visitor(50), visitor(100)])
  expect totals.map(total => (total.minutes, total.visits)) == [(130, 2), (80, 2), (0, 0)]
  expect totals[2] == Occupancy {}
}

test "a stay is split among the hours that it touches, even past midnight" {
  by_hour = tally(2, [visitor(1430)])[1].minutes_by_hour
  expect by_hour[23] == 10 and by_hour[0] == 30 and by_hour.sum() == 40
}

test "two people are there together only if they share a minute" {
  expect tally(2, [visitor(90), visitor(50)])[1].peak == 1
  expect tally(2, [visitor(89), visitor(50)])[1].peak == 2
}
