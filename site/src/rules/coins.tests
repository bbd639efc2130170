test "the purse runs out after six coins, and a lifted one can be hung again" {
  var coins = Coins(3)
  for joint in [0, 2, 2, 1, 2, 0] { expect coins.hang(joint) }
  expect not coins.hang(1)
  expect coins.stacks == [2, 1, 3] and coins.in_purse() == 0

  expect coins.lift(1) and not coins.lift(1)
  expect coins.hang(0)
  expect coins.stacks == [3, 0, 3]
}

test "a stack that's moved joins the one that's there" {
  var coins = Coins(3)
  for joint in [0, 0, 2] { expect coins.hang(joint) }
  coins.move_stack(0, 0)
  expect coins.stacks == [2, 0, 1]
  coins.move_stack(0, 2)
  expect coins.stacks == [0, 0, 3]
}
