// The forecast's chart. Each suspect or theory is a square, at the extra sag that it would cause on
// the two gauges.
import widgets/list_keys
import ../play
import ../rules/gauges { Reading }
import ../rules/vector { Vector }
import ../selection
import ../words
import ./plot { Label, Scale, line_between, side }

// With more squares than this, labels would hide them.
const most_labeled = 30

pub data Square {
  key id: Int,
  name: Text,
  struts: List<Int>,
  extra: Reading,
  // The test would single it out.
  is_alone: Bool = false,
  is_cleared: Bool = false,
}

// `measured` is the real extra sag, once it has been read.
pub view Chart(title: Str, squares: List<Square>, measured: Reading?) {
  live scale = scale_for(squares, measured)
  live size = @scale.square_size()
  live sight = measured.map(extra => @scale.place_of(extra))
  live labels = labels_for(squares, @scale, @sight)

  // The chart is one stop for Tab, which comes back to the square that last had the focus.
  var visited: Int? = none
  live stops = stops_among(squares)
  live current = @stops.find_where(id => id == @visited) else 0

  // A square that's removed never hears the pointer leave.
  var pointed_at: Int? = none
  task leave_removed_square {
    run while @pointed_at is not none and not squares.any(square => square.id == @pointed_at)

    leave_square()
  }

  fn leave_square() {
    @pointed_at = none
    selection.light([])
  }

  fn press_key(event: KeyEvent) {
    if event.ctrl or event.meta or event.alt { return }
    move = list_keys.move_for(event.key, :row) else return
    next = list_keys.item_after(move, @current, @stops.size, :wrap, _ => true) else return
    event.prevent_default()
    Window.focus("square-{@stops[next]}")
  }

  <svg viewBox="-44 -6 {side + 54.0} {side + 44.0}" role="group" aria-label={title}>
    <Axes scale={@scale} labels={@labels}/>
    for square in squares {
      tip = tip_for(square.extra, squares)
      stop = @stops.find(square.id)
      <rect
        id="square-{square.id}"
        role="img"
        aria-label={tip}
        aria-hidden={stop is none}
        tabindex={if stop == @current { 0 } else { -1 }}
        class="square"
        class.alone={square.is_alone}
        class.cleared={square.is_cleared}
        class.lit={selection.is_lit(square.struts)}
        x={-@size / 2.0}
        y={-@size / 2.0}
        width={@size}
        height={@size}
        rx="2"
        style.translate="{@scale.x_of(square.extra.first)}px {@scale.y_of(square.extra.second)}px"
        data-tip={tip}
        on.pointerenter={
          @pointed_at = square.id
          selection.light(struts_at(square.extra, squares))
        }
        on.pointerleave={leave_square()}
        on.focus={
          @visited = square.id
          selection.light(struts_at(square.extra, squares))
        }
        on.blur={selection.put_out(struts_at(square.extra, squares))}
        on.keydown={press_key(event)}
      />
    }
    if @sight is some(place) { <Sight place={place} size={@size} labels={@labels}/> }
    for label in @labels key label.text {
      if label.square is some(square) {
        <g class="leader">
          <path d={line_between(square, label.center, @labels)}/>
          <circle cx={square.x} cy={square.y} r="1.5"/>
        </g>
      }
      <text class="name" dy="0.35em" style.translate="{label.center.x}px {label.center.y}px">
        {label.text}
      </text>
    }
  </svg>
}

// A reading needn't be near any theory.
fn scale_for(squares: [Square], measured: Reading?) -> Scale {
  var extras = squares.map(square => square.extra)
  if measured is some(extra) { extras.push(extra) }
  Scale.around(extras)
}

view Axes(scale: Scale, labels: List<Label>) {
  <rect class="paper" width={side} height={side} rx="4"/>
  <g class="axis gauge-first">
    for marks in scale.lines(scale.low.first) {
      x = scale.x_of(marks)
      <path class.zero={marks == 0} d={line_between(Vector { x }, Vector { x, y: side }, labels)}/>
      <text x={x} y={side + 15.0}>{words.signed(marks)}</text>
    }
    <text class="title" x={side / 2.0} y={side + 32.0}>"Extra sag on gauge 1"</text>
  </g>
  <g class="axis gauge-second">
    for marks in scale.lines(scale.low.second) {
      y = scale.y_of(marks)
      <path class.zero={marks == 0} d={line_between(Vector { y }, Vector { x: side, y }, labels)}/>
      <text x="-14" y={y} dy="0.35em">{words.signed(marks)}</text>
    }
    <text class="title" transform="translate(-32 {side / 2.0}) rotate(-90)">
      "Extra sag on gauge 2"
    </text>
  </g>
}

// Cross hairs on the real reading.
view Sight(place: Vector, size: F64, labels: List<Label>) {
  live half = size / 2.0

  <g class="sight">
    <path d={line_between(Vector { x: place.x, y: side }, place + Vector { y: @half }, labels)}/>
    <path d={line_between(Vector { y: place.y }, place - Vector { x: @half }, labels)}/>
    <rect x={place.x - @half} y={place.y - @half} width={size} height={size} rx="2"/>
  </g>
}

// The squares that the arrow keys go through, from left to right. Of those that share a place, it's
// the one that's drawn on top.
fn stops_among(squares: [Square]) -> List<Int> {
  in_order = squares.sorted_by(square => (square.extra.first, square.extra.second))
  Map.of(in_order, square => (square.extra, square.id)).values()
}

fn struts_at(extra: Reading, squares: [Square]) -> List<Int> {
  squares.filter(square => square.extra == extra).flat_map(square => square.struts)
}

fn names_at(extra: Reading, squares: [Square]) -> List<Text> {
  squares.filter(square => square.extra == extra).map(square => square.name)
}

fn tip_for(extra: Reading, squares: [Square]) -> Text {
  "{words.shortened(names_at(extra, squares), 6)}: {words.signed(extra.first)} and {words.signed(extra.second)}"
}

// Squares that share a place share a label.
fn labels_for(squares: [Square], scale: Scale, sight: Vector?) -> List<Label> {
  if squares.size > most_labeled { return [] }
  var wanted = List<Label>()
  for extra in Set.of(squares.map(square => square.extra)) {
    names = names_at(extra, squares)
    text = if names.size <= 3 { names.join(", ") } else { "{names[0]} & {names.size - 1} more" }
    wanted.push(Label { text, center: scale.place_of(extra) })
  }

  plot.place_labels(wanted, scale.square_size(), sight: sight)
}
