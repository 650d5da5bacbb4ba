test "each number is found in its share, and never in an empty one" {
  var shares = Shares(1)
  for owner, size in [0, 2, 0, 0, 1, 0] { _ = shares.add(owner, size) }
  expect shares.items.map(share => share.first) == [1, 1, 3, 3, 3, 4] and shares.total == 4
  expect [1, 2, 3].map(number => shares.find(number).owner) == [1, 1, 4]
}

test "the total may reach the largest Int, but not pass it" {
  var shares = Shares(1)
  expect shares.add(7, Int.max_value() - 1) == 1
  expect shares.add(8, 1) is none
  expect shares.total == Int.max_value() and shares.items.size == 1
  expect shares.find(Int.max_value() - 1).owner == 7
}
