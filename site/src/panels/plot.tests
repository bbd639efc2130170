import ../rules/gauges { are_apart }

fn square_at(scale: Scale, reading: Reading) -> Area {
  size = scale.square_size()
  Area { center: scale.place_of(reading), size: Vector { x: size, y: size } }
}

test "every square is in the plot, and squares overlap just when they're too close to read" (
  marks: List<(i8, i8)>,
) {
  readings = marks.map(((first, second)) => Reading { first, second })
  scale = Scale.around(readings)
  for reading in readings {
    expect square_at(scale, reading).is_in_plot()
    near = Reading {
      first: reading.first + reading.second % 3,
      second: reading.second + reading.first % 4,
    }

    expect square_at(scale, reading).overlaps(square_at(scale, near))
      == not are_apart(reading, near)
  }
}

test "a label goes to the left when a square is on its right" {
  wanted = [
    Label { text: "AB+BC", center: Vector { x: 100, y: 100 } },
    Label { text: "CD+DE", center: Vector { x: 120, y: 100 } },
  ]

  placed = place_labels(wanted, 20.0)
  expect placed.size == 2 and placed[0].center.x < 90.0 and placed[1].center.x > 130.0
}

test "a short label stays in its square" {
  wanted = [Label { text: "AB", center: Vector { x: 100, y: 100 } }]
  expect place_labels(wanted, 20.0) == wanted
}
