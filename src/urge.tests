import random

test "a need falls due within a quarter of its interval, either way" {
  var rng = random.new(1)
  dues = List.filled_by(2000, _ => Urge.met_at(1000, 100, edit rng).due)
  expect dues.min() == 1075 and dues.max() == 1125
  expect Urge.met_at(1000, 1, edit rng).due == 1001
}

test "needs start at every stage" {
  var rng = random.new(1)
  mets = List.filled_by(2000, _ => Urge.at_start(0, 100, edit rng).met)
  expect mets.min() == -99 and mets.max() == 0
}

test "a need is acted on sooner by someone who is out" {
  urge = Urge { met: 100, due: 400 }
  expect urge.ready_at(is_out: false) == 400 and urge.ready_at(is_out: true) == 300
  expect urge.pressure(100) == 0.0 and urge.pressure(400) == 1.0 and urge.pressure(700) == 2.0
}
