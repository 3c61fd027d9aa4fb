import ./character { Need }

test "identical needs pair off in order, wherever they're listed" {
  food = Need { purpose: "food", interval: 300, duration: 30 }
  air = Need { purpose: "air", interval: 300, duration: 30 }
  after = [air, food, Need { ..food, duration: 31 }, food, food]
  expect List.filled_by(5, i => partner(after, i, [food, air, food])) == [1, 0, none, 2, none]
}
