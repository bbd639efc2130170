// Lays out the forecast's chart: its scale, a place for each label, and the lines round them.
import ../rules/gauges { Reading, readable_marks }
import ../rules/vector { Vector }

// The side of the square area that's plotted in.
pub const side = 280.0

const label_height = 12.0
const letter_width = 7.0

// The cross hairs' square has a thick edge.
const sight_rim = 2.5

// The places that are tried for a label with no room beside its square.
const ring_count = 40
const spoke_count = 16

// Both axes cover `span` marks, from the corner `low`, with a line at every `step`.
pub data Scale { low: Reading, span: Int, step: Int }

// Shows zero and every reading, with room to spare. It changes in steps, so that it mostly holds
// still while coins are added.
pub fn Scale.around(readings: [Reading]) -> Scale {
  var low = Reading { first: 0, second: 0 }, high = Reading { first: 0, second: 0 }
  for reading in readings {
    low = Reading { first: min(low.first, reading.first), second: min(low.second, reading.second) }
    high = Reading {
      first: max(high.first, reading.first),
      second: max(high.second, reading.second),
    }
  }

  needed = max(high.first - low.first, high.second - low.second) + 4
  span = max(needed.ceil_div(4) * 4, 16)
  corner = Reading {
    first: (low.first + high.first - span).floor_div(2),
    second: (low.second + high.second - span).floor_div(2),
  }

  Scale { low: corner, span, step: if span > 32 { 10 } else { 5 } }
}

fn Scale.units_per_mark(self) -> F64 { side / F64(@span) }

pub fn Scale.x_of(self, marks: Int) -> F64 { F64(marks - @low.first) * @units_per_mark() }
pub fn Scale.y_of(self, marks: Int) -> F64 { side - F64(marks - @low.second) * @units_per_mark() }

pub fn Scale.place_of(self, reading: Reading) -> Vector {
  Vector { x: @x_of(reading.first), y: @y_of(reading.second) }
}

// The marks that get a line, on an axis that begins at `from`.
pub fn Scale.lines(self, from: Int) -> List<Int> {
  List.filled_by(@span + 1, i => from + i).filter(marks => marks % @step == 0)
}

// Squares of this size overlap just when the gauges can't tell their readings apart.
pub fn Scale.square_size(self) -> F64 { (F64(readable_marks) - 0.2) * @units_per_mark() }

// A label that's away from its square has a leader, which goes to `square`.
pub data Label { text: Text, center: Vector, square: Vector? = none }

data Area { center: Vector, size: Vector }

fn Area.overlaps(self, other: Area) -> Bool {
  (gap, reach) = (@center - other.center, (@size + other.size) / 2.0)
  gap.x.abs() < reach.x and gap.y.abs() < reach.y
}

fn Area.is_in_plot(self) -> Bool {
  (@center.x - side / 2.0).abs() <= (side - @size.x) / 2.0
    and (@center.y - side / 2.0).abs() <= (side - @size.y) / 2.0
}

fn Label.area(self) -> Area {
  Area { center: @center, size: Vector { x: F64(@text.size) * letter_width, y: label_height } }
}

// Each label comes in at the middle of its square. It stays there if it fits, and otherwise moves
// to a clear place beside the square. Those that have no such place then take the nearest that's
// left, and get a leader. `sight` is the middle of the cross hairs' own square.
pub fn place_labels(wanted: [Label], square_size: F64, sight: Vector? = none) -> List<Label> {
  square = Vector { x: square_size, y: square_size }
  var taken = wanted.map(label => Area { center: label.center, size: square })
  if sight is some(center) and not wanted.any(label => label.center == center) {
    taken.push(Area { center, size: square })
  }

  var placed = List<Label>(), crowded = List<Label>()
  for own, label in wanted {
    size = label.area().size
    rim = if label.center == sight { sight_rim } else { 0.0 }
    choices = offsets(size + Vector { x: 2.0 * rim }, square)
      .map(offset => Area { center: label.center + offset, size })
    if choices.first_where(area => is_clear(area, taken, own)) is some(clear) {
      placed.push(Label { ..label, center: clear.center })
      taken.push(clear)
    } else {
      crowded.push(label)
    }
  }

  for label in crowded {
    clear = nearest_clear(label.area(), taken) else continue
    placed.push(Label { ..label, center: clear.center, square: label.center })
    taken.push(clear)
  }

  placed
}

// Inside, if there's room, and then to the right, to the left, above and below.
fn offsets(label: Vector, square: Vector) -> List<Vector> {
  (x, y) = ((label.x + square.x) / 2.0 + 2.0, (label.y + square.y) / 2.0 + 1.0)
  beside: List<Vector> = [Vector { x }, Vector { x: -x }, Vector { y: -y }, Vector { y }]
  if label.x <= square.x { [Vector {}] + beside } else { beside }
}

// Looks round ever wider rings. Returns none if the plot is full.
fn nearest_clear(area: Area, taken: [Area]) -> Area? {
  for ring in 1..=ring_count {
    for spoke in 0..spoke_count {
      angle = (360.0 * F64(spoke) / F64(spoke_count)).to_radians()
      offset = Vector { x: angle.cos(), y: angle.sin() } * (side * F64(ring) / F64(ring_count))
      moved = Area { ..area, center: area.center + offset }
      if is_clear(moved, taken, none) { return moved }
    }
  }

  none
}

// A label keeps a margin from the squares of others, so that it's plain whose it is.
fn is_clear(area: Area, taken: [Area], own: Int?) -> Bool {
  padded = Area { ..area, size: area.size + Vector { x: 8.0, y: 4.0 } }
  for i, other in taken {
    if i != own and other.overlaps(padded) { return false }
  }

  area.is_in_plot()
}

// A straight line as an SVG path, with a gap wherever it would run through a label.
pub fn line_between(from: Vector, to: Vector, labels: [Label]) -> Text {
  pieces_between(from, to, labels)
    .map(((start, end)) => {
      "M{start.x.to_fixed(1)} {start.y.to_fixed(1)}L{end.x.to_fixed(1)} {end.y.to_fixed(1)}"
    })
    .join("")
}

fn pieces_between(from: Vector, to: Vector, labels: [Label]) -> List<(Vector, Vector)> {
  var gaps = labels.filter_map(label => gap_for(label, from, to))
  gaps.sort_by(gap => gap.0)
  gaps.push((1.0, 1.0))

  var pieces = List<(Vector, Vector)>(), done = 0.0
  for (start, end) in gaps {
    if start > done { pieces.push((from.toward(to, done), from.toward(to, start))) }
    done = max(done, end)
  }

  pieces
}

// Where the line comes to the label and leaves it, as shares of the line's length.
fn gap_for(label: Label, from: Vector, to: Vector) -> (F64, F64)? {
  reach = label.area().size / 2.0 + Vector { x: 3.0, y: 1.5 }
  (offset, span) = (label.center - from, to - from)
  across = try shares_within(offset.x, reach.x, span.x)
  down = try shares_within(offset.y, reach.y, span.y)
  (start, end) = (max(max(across.0, down.0), 0.0), min(min(across.1, down.1), 1.0))
  if start < end { (start, end) } else { none }
}

// Along one axis, the shares of `span` that are within `reach` of `offset`.
fn shares_within(offset: F64, reach: F64, span: F64) -> (F64, F64)? {
  if span == 0.0 {
    return if offset.abs() < reach { (0.0, 1.0) } else { none }
  }

  (offset / span - reach / span.abs(), offset / span + reach / span.abs())
}
