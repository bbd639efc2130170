// What tests share. It lets the page's tests see what its views can't.
import ./coins { Coins }
import ./puzzle { Puzzle }
import ./truss { Truss }

pub fn soft_struts_of(puzzle: Puzzle) -> List<Int> { puzzle.soft_struts() }
pub fn culprit_of(puzzle: Puzzle) -> Int { puzzle.culprit }

// Every way to hang up to six coins from the joints that aren't supports.
pub fn all_loads(truss: Truss) -> List<Coins> {
  var loads: List<Coins> = [Coins(truss.joints.size)]
  for joint in truss.free_joints() {
    for load in copy loads {
      var coins = load
      while coins.hang(joint) { loads.push(coins) }
    }
  }

  loads
}
