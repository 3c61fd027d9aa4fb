// At home until minute 60, then a trip of 10 minutes and an outing of 30.
fn morning() -> Diary {
  var diary = Diary.new(0, :at_home, start: 0, until: 1)
  diary.add(:stay(0, :at_home), 60)
  diary.add(:trip(0, 1), 70)
  diary.add(:stay(1, :outing(0)), 100)
  diary
}

fn spans(diary: Diary) -> List<(Int, Int)> { diary.entries.map(entry => (entry.start, entry.end)) }

test "more time at home is the same stay, and a second outing isn't" {
  var diary = morning()
  diary.add(:stay(1, :outing(0)), 130)
  expect spans(diary) == [(0, 60), (60, 70), (70, 100), (100, 130)]
}

test "a minute on a boundary belongs to the later entry" {
  diary = morning()
  expect diary.at(59)?.kind == :stay(0, :at_home)
  expect diary.at(60)?.kind == :trip(0, 1)
  expect diary.at(99)?.kind == :stay(1, :outing(0))
  expect diary.at(-1) is none and diary.at(100) is none
}

test "a day's itinerary runs from midnight to midnight" {
  var diary = morning()
  diary.add(:stay(1, :waiting), 2 * 1440)
  diary.add(:stay(1, :commitment(0)), 3 * 1440)
  expect diary.day(0).map(entry => entry.end) == [60, 70, 100, 1440]
  expect diary.day(1) == [Entry { start: 1440, end: 2880, kind: :stay(1, :waiting) }]
  expect diary.day(2) == [Entry { start: 2880, end: 4320, kind: :stay(1, :commitment(0)) }]
  expect diary.day(3).is_empty()
}

test "a trimmed diary keeps its minutes' numbers, and may begin with a trip" {
  var diary = morning()
  diary.trim(65, 90)
  expect spans(diary) == [(65, 70), (70, 90)] and diary.start() == 65
  expect diary.at(64) is none and diary.at(65)?.kind == :trip(0, 1) and diary.at(90) is none
}

test "trimming on a boundary leaves no empty entry" {
  var diary = morning()
  diary.trim(60, 70)
  expect spans(diary) == [(60, 70)]
}

test "a later diary's days are numbered from day 0" {
  diary = Diary.new(0, :at_home, start: 2 * 1440, until: 4 * 1440)
  expect diary.day(each(0, 1, 4)).is_empty()
  expect diary.day(2) == [Entry { start: 2880, end: 4320, kind: :stay(0, :at_home) }]
}

test "the entries from a minute onward are whole" {
  expect spans(morning().onward(each(60, 69))) == [(60, 70), (70, 100)]
  expect spans(morning().onward(99)) == [(70, 100)]
}
