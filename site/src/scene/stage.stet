// Where a truss stands in the picture, whose y runs downward.
import ../rules/crossing { ramp_length }
import ../rules/truss { Truss }
import ../rules/vector { Vector }

pub const width = 960.0
pub const height = 480.0
pub const water_level = 436.0

// The picture's units for each of the truss's.
pub const scale = 40.0

// Movements are drawn at this many units a mark, which shows the sag but hardly shows a fault.
const magnification = 0.45

// Where each joint is drawn when nothing hangs from the bridge.
pub fn rest_places(truss: Truss) -> List<Vector> {
  // The truss is set a little high, since coins hang below it.
  center = Vector { x: width / 2.0, y: height / 2.0 - 26.0 }
  middle = truss.middle()
  truss.joints.map(joint => center + flipped(joint.place - middle) * scale)
}

pub fn bent_places(truss: Truss, movements: [Vector]) -> List<Vector> {
  var places = rest_places(truss)
  for joint, movement in movements { places[joint] += flipped(movement) * magnification }
  places
}

fn flipped(vector: Vector) -> Vector { Vector { x: vector.x, y: -vector.y } }

// The road's two ends, when the bridge is at rest.
pub fn road_ends(truss: Truss) -> (Vector, Vector) {
  (deck, places) = (truss.deck(), rest_places(truss))
  (places[deck[0]], places[deck[deck.size - 1]])
}

// Where the cart's rear and front wheels touch the road.
pub fn wheels_at(truss: Truss, places: [Vector], x: F64) -> (Vector, Vector) {
  (road_at(truss, places, x - 0.45), road_at(truss, places, x + 0.45))
}

// Where the road is drawn at a distance `x` from the left bank, if the joints are at `places`.
fn road_at(truss: Truss, places: [Vector], x: F64) -> Vector {
  (left, right) = road_ends(truss)
  var from_x = -ramp_length, from = left + Vector { x: from_x * scale }
  if x <= from_x { return left + Vector { x: x * scale } }

  var stops = truss.deck().map(joint => (truss.joints[joint].place.x, places[joint]))
  stops.push((truss.length() + ramp_length, right + Vector { x: ramp_length * scale }))
  for (to_x, to) in stops {
    if x <= to_x { return from.toward(to, (x - from_x) / (to_x - from_x)) }
    (from_x, from) = (to_x, to)
  }

  left + Vector { x: x * scale }
}

pub fn is_motion_reduced() -> Bool { Window.matches_media("(prefers-reduced-motion: reduce)") }

// An SVG transform that puts a drawing's origin at `place`.
pub fn moved_to(place: Vector) -> Text { "translate({place.x.to_fixed(2)} {place.y.to_fixed(2)})" }
