fn places() -> List<Place> {
  [
    Place { name: "Hill" },
    Place { name: "Inn", purposes: ["food", "company", "food"], open: [Hours.daily(720, 1380)] },
    Place { name: "Stall", purposes: ["food"] },
  ]
}

test "a trip can take longer one way than the other" {
  town = Town.new(places(), (_, to) => if to.name == "Hill" { 20 } else { 5 })
  expect town.minutes_between(0, 1) == 5 and town.minutes_between(1, 0) == 20
  expect town.minutes_between(0, 0) == 0
}

test "the time of each trip is asked for once" {
  var asked = List<Text>()
  _ = Town.new(places(), (from, to) => {
    asked.push("{from.name}-{to.name}")
    asked.size
  })

  expect asked == ["Hill-Inn", "Hill-Stall", "Inn-Hill", "Inn-Stall", "Stall-Hill", "Stall-Inn"]
}

test "places are found by name and by purpose" {
  town = Town.new(places(), (_, _) => 5)
  expect town.find("Inn") == 1 and town.find("inn") is none
  expect town.serving("food") == [1, 2] and town.serving("company") == [1]
  expect town.serving("music").is_empty()
}

test "a place is always open unless it has hours" {
  town = Town.new(places(), (_, _) => 5)
  expect town.is_open_for(2, Span { start: 0, end: 20_000 })
  expect town.is_open_for(1, Span { start: 720, end: 1380 })
  expect not town.is_open_for(1, Span { start: 720, end: 1381 })
}

test "two places can't share a name" {
  expect Town.new(places() + [Place { name: "Inn" }], (_, _) => 5) fails :duplicate_place("Inn")
}

test "a travel time that's out of range is refused" {
  minutes = each(0, -1, 1 << 32, Int.max_value())
  problem = TownError.bad_travel_time("Hill", "Inn", minutes)
  expect Town.new(places(), (_, _) => minutes) fails problem
}

test "a refusal says what's wrong with the town" {
  (error, text) = each(
    (TownError.duplicate_place("Inn"), "two places are named Inn"),
    (TownError.road_to_nowhere("Moon"), "a road leads to Moon, and the town has no such place"),
    (TownError.no_route("Hill", "Inn"), "no roads lead from Hill to Inn"),
    (TownError.bad_travel_time("Hill", "Inn", 0), "a trip from Hill to Inn can't take 0 minutes"),
  )

  expect "{error}" == text
}

const lane = Road { from: "Hill", to: "Inn", minutes: 4 }

test "a trip takes the quickest roads, and goes only one way down a one-way road" {
  street = Road { from: "Stall", to: "Inn", minutes: 5 }
  slide = Road { from: "Hill", to: "Stall", minutes: 2, is_one_way: true }
  town = Town.with_roads(places(), [slide, Road { ..lane, minutes: 30 }, lane, street])
  expect town.travel == [[0, 4, 2], [4, 0, 5], [9, 5, 0]]
}

test "roads have to join the town's places, and no others" {
  expect Town.with_roads(places(), [lane]) fails :no_route("Hill", "Stall")
  expect Town.with_roads(places(), [Road { ..lane, to: "Moon" }]) fails :road_to_nowhere("Moon")
  expect Town.with_roads(places(), [Road { ..lane, from: "Moon" }]) fails :road_to_nowhere("Moon")
}

test "a route can't add up to more than a trip may take" {
  longest = Road { from: "Inn", to: "Stall", minutes: (1 << 32) - 1 }
  expect Town.with_roads(places(), [lane, longest]) fails :bad_travel_time("Hill", "Stall", _)
}

type Stop = Int where 0 <= it < 3
type ShortTime = Int where 1 <= it <= 9

test "roads are refused only if they leave a place out of reach" (
  ways: List<(Stop, Stop, ShortTime, Bool)>,
) {
  names = places().map(place => place.name)
  roads = ways.map(((from, to, minutes, is_one_way)) => {
    Road { from: names[from], to: names[to], minutes, is_one_way }
  })

  // With three places, a route is one road or two.
  no_road = 100
  var direct =
    List.filled_by(3, from => List.filled_by(3, to => if to == from { 0 } else { no_road }))
  for (from, to, minutes, is_one_way) in ways {
    direct[from][to] = min(direct[from][to], minutes)
    if not is_one_way { direct[to][from] = min(direct[to][from], minutes) }
  }

  quickest = direct.map(row => List.filled_by(3, to => {
    min(row[0] + direct[0][to], min(row[1] + direct[1][to], row[2] + direct[2][to]))
  }))

  if quickest.any(row => row.any(minutes => minutes >= no_road)) {
    expect Town.with_roads(places(), roads) fails :no_route(_, _)
  } else {
    expect Town.with_roads(places(), roads).travel.map(row => row.map(minutes => Int(minutes)))
      == quickest
  }
}
