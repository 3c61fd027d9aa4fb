fn places() -> List<Place> {
  [
    Place { name: "Hill" },
    Place { name: "Inn", purposes: ["food", "company", "food"], open: [Hours.daily(720, 1380)] },
    Place { name: "Stall", purposes: ["food"] },
  ]
}

test "a trip can take longer one way than the other" {
  town = Town.new(places(), (_, to) => if to.name == "Hill" { 20 } else { 5 })
  expect town.minutes_between(0, 1) == 5 and town.minutes_between(1, 0) == 20
  expect town.minutes_between(0, 0) == 0
}

test "places are found by name and by purpose" {
  town = Town.new(places(), (_, _) => 5)
  expect town.find("Inn") == 1 and town.find("inn") is none
  expect town.serving("food") == [1, 2] and town.serving("company") == [1]
  expect town.serving("music").is_empty()
}

test "a place is always open unless it has hours" {
  town = Town.new(places(), (_, _) => 5)
  expect town.is_open_for(2, Span { start: 0, end: 20_000 })
  expect town.is_open_for(1, Span { start: 720, end: 1380 })
  expect not town.is_open_for(1, Span { start: 720, end: 1381 })
}

test "two places can't share a name" {
  expect Town.new(places() + [Place { name: "Inn" }], (_, _) => 5) fails :duplicate_place("Inn")
}

test "a travel time that's out of range is refused" {
  minutes = each(0, -1, 1 << 32, Int.max_value())
  problem = TownError.bad_travel_time("Hill", "Inn", minutes)
  expect Town.new(places(), (_, _) => minutes) fails problem
}
