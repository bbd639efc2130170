// Lays out the forecast's chart: its scale, and a place for each label.
import ../rules/gauges { Reading, readable_marks }
import ../rules/vector { Vector }

// The side of the square area that's plotted in.
pub const side = 280.0

const label_height = 12.0
const letter_width = 7.0

// Both axes cover `span` marks, from the corner `low`, with a line at every `step`.
pub data Scale { low: Reading, span: Int, step: Int }

// Shows zero and every reading, with room to spare. It changes in steps, so that it mostly holds
// still while coins are added.
pub fn Scale.around(readings: [Reading]) -> Scale {
  var low = Reading { first: 0, second: 0 }, high = Reading { first: 0, second: 0 }
  for reading in readings {
    low = Reading { first: min(low.first, reading.first), second: min(low.second, reading.second) }
    high = Reading {
      first: max(high.first, reading.first),
      second: max(high.second, reading.second),
    }
  }

  needed = max(high.first - low.first, high.second - low.second) + 4
  span = max(needed.ceil_div(4) * 4, 16)
  corner = Reading {
    first: (low.first + high.first - span).floor_div(2),
    second: (low.second + high.second - span).floor_div(2),
  }

  Scale { low: corner, span, step: if span > 32 { 10 } else { 5 } }
}

fn Scale.units_per_mark(self) -> F64 { side / F64(@span) }

pub fn Scale.x_of(self, marks: Int) -> F64 { F64(marks - @low.first) * @units_per_mark() }
pub fn Scale.y_of(self, marks: Int) -> F64 { side - F64(marks - @low.second) * @units_per_mark() }

pub fn Scale.place_of(self, reading: Reading) -> Vector {
  Vector { x: @x_of(reading.first), y: @y_of(reading.second) }
}

// The marks that get a line, on an axis that begins at `from`.
pub fn Scale.lines(self, from: Int) -> List<Int> {
  List.filled_by(@span + 1, i => from + i).filter(marks => marks % @step == 0)
}

// Squares of this size overlap just when the gauges can't tell their readings apart.
pub fn Scale.square_size(self) -> F64 { (F64(readable_marks) - 0.2) * @units_per_mark() }

pub data Label { text: Text, center: Vector }

data Area { center: Vector, size: Vector }

fn Area.overlaps(self, other: Area) -> Bool {
  (gap, reach) = (@center - other.center, (@size + other.size) / 2.0)
  gap.x.abs() < reach.x and gap.y.abs() < reach.y
}

fn Area.is_in_plot(self) -> Bool {
  (@center.x - side / 2.0).abs() <= (side - @size.x) / 2.0
    and (@center.y - side / 2.0).abs() <= (side - @size.y) / 2.0
}

// Each label comes in at the middle of its square. It stays there if it fits, and otherwise moves
// to a clear place beside the square. A label that has no such place is left out.
pub fn place_labels(wanted: [Label], square_size: F64) -> List<Label> {
  square = Vector { x: square_size, y: square_size }
  var taken = wanted.map(label => Area { center: label.center, size: square })
  var placed = List<Label>()
  for own, label in wanted {
    size = Vector { x: F64(label.text.size) * letter_width, y: label_height }
    choices = offsets(size, square).map(offset => Area { center: label.center + offset, size })
    clear = choices.first_where(area => is_clear(area, taken, own)) else continue
    placed.push(Label { ..label, center: clear.center })
    taken.push(clear)
  }

  placed
}

// Inside, if there's room, and then to the right, to the left, above and below.
fn offsets(label: Vector, square: Vector) -> List<Vector> {
  (x, y) = ((label.x + square.x) / 2.0 + 2.0, (label.y + square.y) / 2.0 + 1.0)
  beside: List<Vector> = [Vector { x }, Vector { x: -x }, Vector { y: -y }, Vector { y }]
  if label.x <= square.x { [Vector {}] + beside } else { beside }
}

// A label keeps a margin from the squares of others, so that it's plain whose it is.
fn is_clear(area: Area, taken: [Area], own: Int) -> Bool {
  padded = Area { ..area, size: area.size + Vector { x: 8.0, y: 4.0 } }
  for i, other in taken {
    if i != own and other.overlaps(padded) { return false }
  }

  area.is_in_plot()
}
