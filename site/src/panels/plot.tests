import ../rules/gauges { are_apart }

fn square_at(scale: Scale, reading: Reading) -> Area {
  size = scale.square_size()
  Area { center: scale.place_of(reading), size: Vector { x: size, y: size } }
}

test "every square is in the plot, and squares overlap just when they're too close to read" (
  marks: List<(i8, i8)>,
) {
  readings = marks.map(((first, second)) => Reading { first, second })
  scale = Scale.around(readings)
  for reading in readings {
    expect square_at(scale, reading).is_in_plot()
    near = Reading {
      first: reading.first + reading.second % 3,
      second: reading.second + reading.first % 4,
    }

    expect square_at(scale, reading).overlaps(square_at(scale, near))
      == not are_apart(reading, near)
  }
}

test "a label goes to the left when a square is on its right" {
  wanted = [
    Label { text: "AB+BC", center: Vector { x: 100, y: 100 } },
    Label { text: "CD+DE", center: Vector { x: 120, y: 100 } },
  ]

  placed = place_labels(wanted, 20.0)
  expect placed.size == 2 and placed[0].center.x < 90.0 and placed[1].center.x > 130.0
}

test "a short label stays in its square" {
  wanted = [Label { text: "AB", center: Vector { x: 100, y: 100 } }]
  expect place_labels(wanted, 20.0) == wanted
}

test "a label with no room beside its square goes further off, and gets a leader" {
  middle = Vector { x: 140, y: 140 }
  around = [(0, 0), (24, 0), (-24, 0), (0, 24), (0, -24)].map(((x, y)) => {
    Label { text: "AB, BC", center: middle + Vector { x: F64(x), y: F64(y) } }
  })

  placed = place_labels(around, 20.0)
  expect placed.size == 5 and placed.filter_map(label => label.square) == [middle]
  for i, label in placed {
    expect not placed[..i].any(other => other.area().overlaps(label.area()))
  }
}

test "a label keeps off the cross hairs' square, unless that's its own" {
  wanted = [Label { text: "AB", center: Vector { x: 100, y: 100 } }]
  expect place_labels(wanted, 20.0, sight: wanted[0].center) == wanted
  expect place_labels(wanted, 20.0, sight: Vector { x: 110, y: 100 })[0].center.x < 90.0
}

test "a line stops short of a label, and goes on after it" {
  labels = [Label { text: "AB", center: Vector { x: 50, y: 20 } }]
  expect line_between(Vector { y: 22 }, Vector { x: 90, y: 22 }, labels)
    == "M0.0 22.0L40.0 22.0M60.0 22.0L90.0 22.0"
  expect line_between(Vector { y: 30 }, Vector { x: 90, y: 30 }, labels) == "M0.0 30.0L90.0 30.0"
}

fn point(at: (u8, u8)) -> Vector { Vector { x: F64(at.0), y: F64(at.1) } }

fn is_by_a_label(spot: Vector, labels: [Label], margin: F64) -> Bool {
  near = Area { center: spot, size: Vector { x: margin, y: margin } * 2.0 }
  labels.any(label => label.area().overlaps(near))
}

test "no line runs through a label, and the rest of it is drawn" (
  ends: [(u8, u8); 2],
  centers: List<(u8, u8)>,
) {
  (from, to) = (point(ends[0]), point(ends[1]))
  labels = centers.map(center => Label { text: "AB, BC", center: point(center) })
  pieces = pieces_between(from, to, labels)
  for step in 0..=100 {
    spot = from.toward(to, F64(step) / 100.0)
    is_drawn = pieces.any(((start, end)) => {
      (spot - start).length() + (end - spot).length() < (end - start).length() + 1e-6
    })

    if is_by_a_label(spot, labels, 0.0) { expect not is_drawn }
    if not is_by_a_label(spot, labels, 4.0) { expect is_drawn }
  }
}
