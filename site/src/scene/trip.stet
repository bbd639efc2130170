// Times the cart's trip. It rolls over the repaired bridge, which falls if a soft strut snaps.
import ../play
import ../rules/crossing
import ../rules/framework { Framework }
import ../rules/vector { Vector }
import ./cart { parking_place }
import ./stage
import ./wreck { Layers, Wreck }

// In the truss's units a second.
const cart_speed = 5.0

// The bridge and the cart at one point of the trip, and the cart's weight on each joint.
pub data Pose { places: List<Vector>, wheels: (Vector, Vector), weights: List<F64> }

pub type Phase = waiting | rolling(Pose) | falling(wheels: (Vector, Vector), Layers)

pub var phase = Phase.waiting

task play_out {
  restart on play.verdict

  @phase = :waiting
  verdict = copy (play.verdict else return)
  repaired = Framework(play.truss, verdict.missed)
  if verdict.snap is some(snap) {
    pose = await roll_to(play.truss.joints[snap.joint].place.x, repaired)
    await collapse(Wreck(play.truss, pose.places, snap.strut, pose.wheels), verdict.missed)
  } else {
    _ = await roll_to(play.truss.length() - parking_place, repaired)
  }

  play.end_trip()
}

// Returns the pose in which the cart stops.
fn roll_to(stop: F64, repaired: Framework) -> Pose {
  var cart_x = parking_place
  @phase = :rolling(pose_at(cart_x, repaired))
  began = await Window.next_frame()
  while cart_x < stop {
    cart_x = min(parking_place + cart_speed * await seconds_since(began), stop)
    @phase = :rolling(pose_at(cart_x, repaired))
  }

  pose_at(cart_x, repaired)
}

fn pose_at(cart_x: F64, repaired: Framework) -> Pose {
  weights = crossing.cart_weights(play.truss, cart_x)
  places = stage.bent_places(play.truss, repaired.movements(weights))
  Pose { places, wheels: stage.wheels_at(play.truss, places, cart_x), weights }
}

fn collapse(take wreck: Wreck, missed: [Int]) {
  began = await Window.next_frame()
  while not wreck.has_settled() {
    seconds = await seconds_since(began)
    wreck.fall_until(seconds)
    @phase = :falling(wreck.wheels(), wreck.layers(play.truss, missed))
  }
}

// Waits for the next frame. Time skips to the end for someone who has asked for less motion, or who
// has come back to a round that's over.
fn seconds_since(began: F64) -> F64 {
  now = await Window.next_frame()
  if stage.is_motion_reduced() or not play.is_cart_rolling {
    F64.infinity()
  } else {
    (now - began) / 1000.0
  }
}
