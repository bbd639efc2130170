// The forecast's chart. Each suspect is a square, at the extra sag that it would cause on the two
// gauges.
import widgets/list_keys
import ../play
import ../rules/forecast { Outcome }
import ../rules/gauges { Reading, are_apart }
import ../rules/survey { Survey }
import ../rules/vector { Vector }
import ../words
import ./plot { Label, Scale, line_between, side }

// With more suspects than this, labels would hide the squares.
const most_labeled = 30

// `measured` is the real extra sag, once it has been read.
pub view Chart(outcomes: List<Outcome>, measured: Reading?) {
  live scale =
    Scale.around(outcomes.map(outcome => outcome.extra) + [measured].filter_map(extra => extra))
  live size = @scale.square_size()
  live sight = measured.map(extra => @scale.place_of(extra))
  live labels = labels_for(play.survey.value, outcomes, @scale, @sight)

  // The chart is one stop for Tab, which comes back to the square that last had the focus.
  var visited: Int? = none
  live stops = stops_among(outcomes)
  live current = @stops.find_where(suspect => suspect == @visited) else 0

  // A square that's removed never hears the pointer leave.
  var pointed_at: Int? = none
  task leave_removed_square {
    run while @pointed_at is not none
      and not outcomes.any(outcome => outcome.suspect == @pointed_at)

    leave_square()
  }

  fn leave_square() {
    @pointed_at = none
    play.light([])
  }

  fn press_key(event: KeyEvent) {
    if event.ctrl or event.meta or event.alt { return }
    move = list_keys.move_for(event.key, :row) else return
    next = list_keys.item_after(move, @current, @stops.size, :wrap, _ => true) else return
    event.prevent_default()
    Window.focus("square-{@stops[next]}")
  }

  <svg
    viewBox="-44 -6 {side + 54.0} {side + 44.0}"
    role="group"
    aria-label="Each suspect's extra sag"
  >
    <Axes scale={@scale} labels={@labels}/>
    for outcome in outcomes {
      tip = tip_for(outcome, outcomes)
      stop = @stops.find(outcome.suspect)
      <rect
        id="square-{outcome.suspect}"
        role="img"
        aria-label={tip}
        aria-hidden={stop is none}
        tabindex={stop.map(position => if position == @current { 0 } else { -1 })}
        class="square"
        class.alone={outcome.lookalikes == 1}
        class.cleared={measured is some(extra) and are_apart(extra, outcome.extra)}
        class.lit={play.is_lit(outcome.suspect)}
        x={-@size / 2.0}
        y={-@size / 2.0}
        width={@size}
        height={@size}
        rx="2"
        style.translate="{@scale.x_of(outcome.extra.first)}px {@scale.y_of(outcome.extra.second)}px"
        data-tip={tip}
        on.pointerenter={
          @pointed_at = outcome.suspect
          play.light(struts_at(outcome.extra, outcomes))
        }
        on.pointerleave={leave_square()}
        on.focus={
          @visited = outcome.suspect
          play.light(struts_at(outcome.extra, outcomes))
        }
        on.blur={play.put_out(struts_at(outcome.extra, outcomes))}
        on.keydown={press_key(event)}
      />
    }
    if @sight is some(place) { <Sight place={place} size={@size} labels={@labels}/> }
    for label in @labels key label.text {
      if label.square is some(square) {
        <g class="leader">
          <path d={line_between(square, label.center, @labels)}/>
          <circle cx={square.x} cy={square.y} r="1.5"/>
        </g>
      }
      <text class="name" dy="0.35em" style.translate="{label.center.x}px {label.center.y}px">
        {label.text}
      </text>
    }
  </svg>
}

view Axes(scale: Scale, labels: List<Label>) {
  <rect class="paper" width={side} height={side} rx="4"/>
  <g class="axis gauge-first">
    for marks in scale.lines(scale.low.first) {
      x = scale.x_of(marks)
      <path class.zero={marks == 0} d={line_between(Vector { x }, Vector { x, y: side }, labels)}/>
      <text x={x} y={side + 15.0}>{words.signed(marks)}</text>
    }
    <text class="title" x={side / 2.0} y={side + 32.0}>"Extra sag on gauge 1"</text>
  </g>
  <g class="axis gauge-second">
    for marks in scale.lines(scale.low.second) {
      y = scale.y_of(marks)
      <path class.zero={marks == 0} d={line_between(Vector { y }, Vector { x: side, y }, labels)}/>
      <text x="-14" y={y} dy="0.35em">{words.signed(marks)}</text>
    }
    <text class="title" transform="translate(-32 {side / 2.0}) rotate(-90)">
      "Extra sag on gauge 2"
    </text>
  </g>
}

// Cross hairs on the real reading.
view Sight(place: Vector, size: F64, labels: List<Label>) {
  live half = size / 2.0

  <g class="sight">
    <path d={line_between(Vector { x: place.x, y: side }, place + Vector { y: @half }, labels)}/>
    <path d={line_between(Vector { y: place.y }, place - Vector { x: @half }, labels)}/>
    <rect x={place.x - @half} y={place.y - @half} width={size} height={size} rx="2"/>
  </g>
}

// The suspects that the arrow keys go through, from left to right. Of those that share a square,
// it's the one that's drawn on top.
fn stops_among(outcomes: [Outcome]) -> List<Int> {
  in_order = outcomes.sorted_by(outcome => (outcome.extra.first, outcome.extra.second))
  Map.of(in_order, outcome => (outcome.extra, outcome.suspect)).values()
}

fn suspects_at(extra: Reading, outcomes: [Outcome]) -> List<Int> {
  outcomes.filter(outcome => outcome.extra == extra).map(outcome => outcome.suspect)
}

fn struts_at(extra: Reading, outcomes: [Outcome]) -> List<Int> {
  suspects_at(extra, outcomes).flat_map(suspect => play.survey.suspects[suspect].struts)
}

fn names_at(survey: Survey, extra: Reading, outcomes: [Outcome]) -> List<Text> {
  suspects_at(extra, outcomes).map(suspect => survey.name_of(suspect))
}

fn tip_for(outcome: Outcome, outcomes: [Outcome]) -> Text {
  extra = outcome.extra
  "{words.shortened(names_at(play.survey.value, extra, outcomes), 6)}: {words.signed(extra.first)} and {words.signed(extra.second)}"
}

// Suspects that share a square share a label.
fn labels_for(survey: Survey, outcomes: [Outcome], scale: Scale, sight: Vector?) -> List<Label> {
  if outcomes.size > most_labeled { return [] }
  var wanted = List<Label>()
  for extra in Set.of(outcomes.map(outcome => outcome.extra)) {
    names = names_at(survey, extra, outcomes)
    text = if names.size <= 3 { names.join(", ") } else { "{names[0]} & {names.size - 1} more" }
    wanted.push(Label { text, center: scale.place_of(extra) })
  }

  plot.place_labels(wanted, scale.square_size(), sight: sight)
}
