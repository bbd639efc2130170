// Where the coins hang. They're counted whole, and none is ever made or lost.
import json { Json }

pub const purse = 6

// `stacks` has the number of coins on each joint. The rest are still in the purse.
pub type Coins { pub readonly stacks: List<Int> }
  claim every stack in @stacks { stack >= 0 }
  claim @stacks.sum() <= purse

pub Coins is Json

// The other claims take their limit from `purse`, so this holds it to what players are promised.
claim purse == 6

// A bridge with nothing hanging from it.
pub fn Coins.new(joint_count: Size) -> Coins {
  claim result.stacks.size == joint_count
  claim every stack in result.stacks { stack == 0 }

  Coins { stacks: List.filled(joint_count, 0) }
}

// The whole purse on one joint.
pub fn Coins.all_on(joint: Int, joint_count: Size) -> Coins {
  require 0 <= joint < joint_count
  claim result.stacks.size == joint_count
  claim every j, stack in result.stacks {
    stack == (if j == joint { purse } else { 0 })
  }

  var stacks = List.filled(joint_count, 0)
  stacks[joint] = purse
  Coins { stacks }
}

pub fn Coins.hung(self) -> Int { @stacks.sum() }
pub fn Coins.in_purse(self) -> Int { purse - @hung() }
pub fn Coins.weights(self) -> List<F64> { @stacks.map(stack => F64(stack)) }

// Returns false if the purse is empty.
pub fn Coins.hang(edit self, joint: Int) -> Bool {
  require 0 <= joint < @stacks.size
  claim result == (old @hung() < purse)
  claim @stacks.size == old @stacks.size
  claim every j, stack in @stacks {
    stack == old @stacks[j] + (if result and j == joint { 1 } else { 0 })
  }

  if @in_purse() == 0 { return false }
  @stacks[joint] += 1
  true
}

// Puts one of the joint's coins back in the purse. Returns false if it has none.
pub fn Coins.lift(edit self, joint: Int) -> Bool {
  require 0 <= joint < @stacks.size
  claim result == (old @stacks[joint] > 0)
  claim @stacks.size == old @stacks.size
  claim every j, stack in @stacks {
    stack == old @stacks[j] - (if result and j == joint { 1 } else { 0 })
  }

  if @stacks[joint] == 0 { return false }
  @stacks[joint] -= 1
  true
}

// Adds one joint's whole stack to another's.
pub fn Coins.move_stack(edit self, from: Int, to: Int) {
  require 0 <= from < @stacks.size and 0 <= to < @stacks.size
  claim @hung() == old @hung() and @stacks.size == old @stacks.size
  claim if from != to {
    @stacks[from] == 0 and @stacks[to] == old (@stacks[from] + @stacks[to])
  }

  claim every j, stack in @stacks {
    stack == old @stacks[j] or (from != to and (j == from or j == to))
  }

  moved = replace(edit @stacks[from], 0)
  @stacks[to] += moved
}

// The sag depends only on where the coins are, so this also puts the bridge back as it was.
pub proof fn lifting_undoes_hanging(before: Coins, joint: Int) {
  require 0 <= joint < before.stacks.size and before.hung() < purse
  claim after_hanging_and_lifting(before, joint) == before
}

spec fn after_hanging_and_lifting(before: Coins, joint: Int) -> Coins {
  require 0 <= joint < before.stacks.size

  var coins = before
  _ = coins.hang(joint)
  _ = coins.lift(joint)
  coins
}
