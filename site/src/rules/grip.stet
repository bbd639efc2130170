// A stack of coins or a gauge that's being dragged from joint to joint.
import ./gauges { Gauge, Setup }

pub type Piece = stack(joint: Int) | gauge(Gauge)

// Each move starts again from the setup as it was `before`, so a piece leaves no trace on the
// joints that it only passes over.
pub data Grip { piece: Piece, before: Setup }

pub fn Grip.home(self) -> Int {
  match @piece {
    :stack(joint) => joint
    :gauge(gauge) => @before.gauges.joint_of(gauge)
  }
}

pub fn Grip.setup_at(self, joint: Int) -> Setup {
  claim result.coins.hung() == @before.coins.hung()

  var setup = @before
  match @piece {
    :stack(from) => setup.coins.move_stack(from, joint)
    :gauge(gauge) => setup.gauges = setup.gauges.moved(gauge, joint)
  }

  setup
}
