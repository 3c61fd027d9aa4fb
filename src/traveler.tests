import random
import ./character { Commitment }
import ./hours { Hours }
import ./town { Place }

// Returns the plan of someone who works these hours, 10 minutes from home, after day 0.
fn plan_of(hours: Hours) -> List<(Int, Int)> {
  town = Town.new([Place { name: "Home" }, Place { name: "Mill" }], (_, _) => 10)
  ada = Character { name: "Ada", home: "Home", commitments: [Commitment { place: "Mill", hours }] }
  (traveler, _) = begin(town, ada, Period { first: 0, after: 1 }, random.new(1))
  traveler.plan.entries.map(entry => (entry.start, entry.end))
}

test "a trip that's under way is kept whole, with the stay that it leads to" {
  expect plan_of(Hours.once(1, 4, 360)) == [(1434, 1444), (1444, 1800)]
}

test "time at home isn't planned past the end, except for the 20 minutes after a trip" {
  expect plan_of(Hours.once(0, 540, 1020)) == [(1030, 1440)]
  expect plan_of(Hours.once(0, 540, 1425)) == [(1435, 1455)]
}
