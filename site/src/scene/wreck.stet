// The collapse that follows a snap. It's only for show, so it's a rough simulation of falling
// sticks, in the picture's units.
import ../rules/truss { Support, Truss }
import ../rules/vector { Vector }
import ./stage

const steps_per_second = 120
const seconds_to_settle = 3.0
const gravity = 520.0
const riverbed = 458.0

// A roller that slides further than this falls off its stone.
const bearing_reach = 30.0

type Point { place: Vector, previous: Vector, home: Vector, support: Support = :free }

// A strut or half of one, or with no `strut`, the cart. Its ends are positions in the list of
// points.
type Stick { strut: Int?, from: Int, to: Int, length: F64 }

pub data Debris { strut: Int, from: Vector, to: Vector }

// The points begin with the truss's joints, and go on to the broken ends and the cart's wheels.
pub type Wreck { points: List<Point>, sticks: List<Stick>, walls: (F64, F64), steps: Int = 0 }

// The snapped strut takes with it the others in its slice of the bridge.
pub fn Wreck.new(truss: Truss, places: [Vector], snapped: Int, wheels: (Vector, Vector)) -> Wreck {
  (left, right) = stage.road_ends(truss)
  points = List.filled_by(places.size, i => Point {
    ..point_at(places[i]),
    support: truss.joints[i].support,
  })

  var wreck = Wreck { points, sticks: [], walls: (left.x - 10.0, right.x + 10.0) }

  cut = cut_through(truss, snapped)
  for i, strut in truss.struts {
    (from, to) = (truss.joints[strut.from].place.x, truss.joints[strut.to].place.x)
    if i == snapped or min(from, to) < cut < max(from, to) {
      wreck.add_halves(i, strut.from, strut.to)
    } else {
      wreck.add_stick(i, strut.from, strut.to)
    }
  }

  wreck.add_cart(wheels.0, wheels.1)
  wreck
}

// A line just right of the strut's middle, so that it never runs through a joint.
fn cut_through(truss: Truss, snapped: Int) -> F64 {
  strut = truss.struts[snapped]
  truss.joints[strut.from].place.toward(truss.joints[strut.to].place, 0.5).x + 0.01
}

fn point_at(place: Vector) -> Point { Point { place, previous: place, home: place } }

fn Wreck.add_stick(edit self, strut: Int?, from: Int, to: Int) {
  @sticks.push(Stick {
    strut,
    from,
    to,
    length: (@points[to].place - @points[from].place).length(),
  })
}

fn Wreck.add_halves(edit self, strut: Int, from: Int, to: Int) {
  middle = @points[from].place.toward(@points[to].place, 0.5)
  for end in [from, to] {
    @points.push(point_at(middle))
    @add_stick(strut, end, @points.size - 1)
  }
}

// The cart is still rolling, and pitches forward as it goes over.
fn Wreck.add_cart(edit self, rear: Vector, front: Vector) {
  @points.push(Point { ..point_at(rear), previous: rear - Vector { x: 0.7, y: -0.9 } })
  @points.push(Point { ..point_at(front), previous: front - Vector { x: 0.7, y: -0.4 } })
  @add_stick(none, @points.size - 2, @points.size - 1)
}

pub fn Wreck.wheels(self) -> (Vector, Vector) {
  (@points[@points.size - 2].place, @points[@points.size - 1].place)
}

fn Wreck.debris(self) -> List<Debris> {
  @sticks.filter_map(stick => Debris {
    strut: try stick.strut,
    from: @points[stick.from].place,
    to: @points[stick.to].place,
  })
}

// Pieces of strut, from back to front, and the places of the joints that are drawn over them.
pub data Layer { debris: List<Debris> = [], joints: Map<Int, Vector> = Map() }

// The struts that were missed have a layer of their own, with the joints at their ends.
pub data Layers { missed: Layer = Layer {}, rest: Layer = Layer {} }

pub fn Wreck.layers(self, truss: Truss, missed: [Int]) -> Layers {
  var layers = Layers {}
  for piece in @debris() {
    edit layer = if missed.has(piece.strut) { layers.missed } else { layers.rest }
    layer.debris.push(piece)
  }

  // Where two missed pieces lie together, the shorter is on top.
  layers.missed.debris.sort_by(piece => -(piece.to - piece.from).length())

  ends = missed.flat_map(strut => [truss.struts[strut].from, truss.struts[strut].to])
  for joint in 0..truss.joints.size {
    edit layer = if ends.has(joint) { layers.missed } else { layers.rest }
    layer.joints[joint] = @points[joint].place
  }

  layers
}

pub fn Wreck.has_settled(self) -> Bool { @has_fallen_for(seconds_to_settle) }

fn Wreck.has_fallen_for(self, seconds: F64) -> Bool {
  F64(@steps) >= seconds * F64(steps_per_second)
}

// The seconds are counted from the snap.
pub fn Wreck.fall_until(edit self, seconds: F64) {
  while not @has_fallen_for(seconds) and not @has_settled() { @step() }
}

fn Wreck.step(edit self) {
  @steps += 1
  for edit point in @points { point.fall() }

  // Setting one stick's length upsets its neighbors', so it takes several passes.
  for _ in 0..12 {
    for stick in @sticks {
      span = @points[stick.to].place - @points[stick.from].place
      correction = span * ((span.length() - stick.length) / max(span.length(), 1.0) / 2.0)
      @points[stick.from].place += correction
      @points[stick.to].place -= correction
    }

    for edit point in @points { point.meet_ground(@walls) }
  }
}

fn Point.fall(edit self) {
  kept_speed = if @place.y > stage.water_level { 0.85 } else { 0.992 }
  moved = (@place - @previous) * kept_speed
  @previous = @place
  @place += moved + Vector { y: gravity / F64(steps_per_second * steps_per_second) }
}

fn Point.meet_ground(edit self, walls: (F64, F64)) {
  if @support == :roller and (@place.x - @home.x).abs() > bearing_reach { @support = :free }
  match @support {
    :pin => @place = @home
    :roller => @place.y = min(@place.y, @home.y)
    :free => @place = Vector { x: @place.x.clamp(walls.0, walls.1), y: min(@place.y, riverbed) }
  }
}
