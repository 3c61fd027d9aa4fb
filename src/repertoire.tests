import random

// Out of 10,000 characters with this history, the percentage that choose each option.
fn shares(curiosity: Curiosity, visits: [(PlaceId, Int)], minutes_away: [Int]) -> List<Int> {
  options =
    List.filled_by(minutes_away.size, i => Option { place: i, minutes_away: minutes_away[i] })
  var rng = random.new(1), counts = List.filled(options.size, 0)
  for _ in 0..10_000 {
    var repertoire = Repertoire { curiosity, visits: Map.of_pairs(visits) }
    counts[repertoire.visit_one_of(options, edit rng)] += 1
  }

  counts.map(count => (count + 50) / 100)
}

// Two points is at least four standard deviations.
fn is_about(percent: Int, expected: Int) -> Bool { (percent - expected).abs() <= 2 }

test "exploring gets rarer as the repertoire grows" {
  (known, expected) = each((1, 75), (3, 50), (9, 25), (27, 10))

  // Place 0 is the only new one.
  visits: List<(PlaceId, Int)> = List.filled_by(known, i => (i + 1, 5))
  expect is_about(shares(3, visits, [10, 10])[0], expected)
}

test "a favorite is chosen in proportion to its visits, however far it is" {
  expect is_about(shares(3, [(0, 8), (1, 2)], [60, 1])[0], 80)
}

test "a new place is likelier if it's near" { expect is_about(shares(3, [], [5, 15])[0], 80) }

test "someone with no curiosity explores only when no known place will do" {
  expect shares(0, [(1, 1)], [1, 60]) == [0, 100]
  expect shares(0, [(7, 1)], [10]) == [100]
}

test "the most curious return when nothing is new" {
  expect shares((1 << 32) - 1, [(0, 1)], [10]) == [100]
}

test "each choice counts as a visit" {
  var repertoire = Repertoire.new(0), rng = random.new(1)
  for _ in 0..3 {
    _ = repertoire.visit_one_of([Option { place: 4, minutes_away: 0 }], edit rng)
  }

  expect repertoire.visits == Map.of_pairs([(4, 3)])
}
