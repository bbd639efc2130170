import test_tabs { BoundingBox, BrowserTab, css }
import ../helpers { measure, open_deal, open_footbridge }
import ../rules/forecast
import ../rules/gauges { Gauges, Setup }
import ../rules/helpers as rules_helpers { all_loads }
import ../rules/survey { Survey }

fn expect_labels(squares: [Square], measured: Reading?) {
  scale = scale_for(squares, measured)
  labels = labels_for(squares, scale, measured.map(extra => scale.place_of(extra)))
  expect labels.size == Set.of(squares.map(square => square.extra)).size
}

test "six theories all have labels, however they and the reading crowd together" (
  marks: [(i8, i8); 7],
  spread: u8,
) {
  reach = Int(spread % 24) + 1
  extras = marks.map(((x, y)) => Reading { first: Int(x) % reach, second: Int(y) % reach })
  squares = List.filled_by(6, id => Square { id, name: "AB+CD", struts: [], extra: extras[id] })
  expect_labels(squares, extras[6])
}

test "on the footbridge, every square has a label, whatever the test and whoever is left" {
  set_time_limit(120s)
  survey = Survey(:footbridge)
  free = survey.truss.free_joints()
  (first, second) = (each(0..5), each(0..5))
  if first == second { return }
  for coins in all_loads(survey.truss) {
    setup = Setup { coins, gauges: Gauges { first: free[first], second: free[second] } }
    for stride in 1..=3 {
      suspects = survey.all_suspects().filter(suspect => suspect % stride == 0)
      expect_labels(
        forecast.outcomes(survey, suspects, setup).map(outcome => {
          Square { id: 0, name: survey.name_of(outcome.suspect), struts: [], extra: outcome.extra }
        }),
        none,
      )
    }
  }
}

// The pieces of a path that's made of upright or level lines, on the screen.
fn pieces_of(tab: BrowserTab, path: Str) -> List<BoundingBox> {
  paper = tab.bounding_box(css(".paper"))
  drawn = tab.attribute(css(path), "d") else panic("that isn't a path")
  numbers = drawn.replace("M", " ").replace("L", " ").words().list().map(word => {
    (word.to_float() else panic("that isn't a number")) * paper.width / side
  })

  numbers.chunks(4).map(ends => BoundingBox {
    x: paper.x + min(ends[0], ends[2]) - 0.5,
    y: paper.y + min(ends[1], ends[3]) - 0.5,
    width: (ends[2] - ends[0]).abs() + 1.0,
    height: (ends[3] - ends[1]).abs() + 1.0,
  })
}

test "EF and FG get a label, and no zero line or cross hair runs through one" with test_tabs {
  set_time_limit(120s)
  tab = open_deal(:footbridge, 3, :reduced)
  measure(tab, each("CCCCCC", "CCCEEE", "CC"), "E", "C")
  names = tab.texts(css("text.name"))
  expect names.any(name => name.contains("EF, FG")) and names.any(name => name.contains("AB, BC"))

  labels = tab.bounding_boxes(css("text.name"))
  lines = [
    ".gauge-first .zero",
    ".gauge-second .zero",
    ".sight :nth-child(1)",
    ".sight :nth-child(2)",
  ]
  for line in lines {
    pieces = pieces_of(tab, line)
    expect not pieces.is_empty()
    expect not pieces.any(piece => labels.any(label => label.overlaps(piece)))
  }
}
