// The forecast's chart. Each suspect is a square, at the extra sag that it would cause on the two
// gauges.
import widgets/list_keys
import ../play
import ../rules/forecast { Outcome }
import ../rules/gauges { Reading, are_apart }
import ../rules/vector { Vector }
import ../words
import ./plot { Label, Scale, side }

// With more suspects than this, labels would hide the squares.
const most_labeled = 30

// `measured` is the real extra sag, once it has been read.
pub view Chart(outcomes: List<Outcome>, measured: Reading?) {
  live scale = Scale.around(outcomes.map(outcome => outcome.extra))
  live size = @scale.square_size()

  // The chart is one stop for Tab, which comes back to the square that last had the focus.
  var visited: Int? = none
  live stops = stops_among(outcomes)
  live current = @stops.find_where(suspect => suspect == @visited) else 0

  // A square that's removed never hears the pointer leave.
  var pointed_at: Int? = none
  task leave_removed_square {
    run while @pointed_at is not none
      and not outcomes.any(outcome => outcome.suspect == @pointed_at)

    leave_square()
  }

  fn leave_square() {
    @pointed_at = none
    play.light([])
  }

  fn press_key(event: KeyEvent) {
    if event.ctrl or event.meta or event.alt { return }
    move = list_keys.move_for(event.key, :row) else return
    next = list_keys.item_after(move, @current, @stops.size, :wrap, _ => true) else return
    event.prevent_default()
    Window.focus("square-{@stops[next]}")
  }

  <svg
    viewBox="-44 -6 {side + 54.0} {side + 44.0}"
    role="group"
    aria-label="Each suspect's extra sag"
  >
    <Axes scale={@scale}/>
    for outcome in outcomes {
      tip = tip_for(outcome, outcomes)
      stop = @stops.find(outcome.suspect)
      <rect
        id="square-{outcome.suspect}"
        role="img"
        aria-label={tip}
        aria-hidden={stop is none}
        tabindex={stop.map(position => if position == @current { 0 } else { -1 })}
        class="square"
        class.alone={outcome.lookalikes == 1}
        class.cleared={measured is some(extra) and are_apart(extra, outcome.extra)}
        class.lit={play.is_lit(outcome.suspect)}
        x={-@size / 2.0}
        y={-@size / 2.0}
        width={@size}
        height={@size}
        rx="2"
        style.translate="{@scale.x_of(outcome.extra.first)}px {@scale.y_of(outcome.extra.second)}px"
        data-tip={tip}
        on.pointerenter={
          @pointed_at = outcome.suspect
          play.light(struts_at(outcome.extra, outcomes))
        }
        on.pointerleave={leave_square()}
        on.focus={
          @visited = outcome.suspect
          play.light(struts_at(outcome.extra, outcomes))
        }
        on.blur={play.put_out(struts_at(outcome.extra, outcomes))}
        on.keydown={press_key(event)}
      />
    }
    for label in labels_for(outcomes, @scale) key label.text {
      <text class="name" dy="0.35em" style.translate="{label.center.x}px {label.center.y}px">
        {label.text}
      </text>
    }
    if measured is some(extra) { <Sight place={@scale.place_of(extra)} size={@size}/> }
  </svg>
}

view Axes(scale: Scale) {
  <rect class="paper" width={side} height={side} rx="4"/>
  <g class="axis gauge-first">
    for marks in scale.lines(scale.low.first) {
      <path class.zero={marks == 0} d="M{scale.x_of(marks)} 0v{side}"/>
      <text x={scale.x_of(marks)} y={side + 15.0}>{words.signed(marks)}</text>
    }
    <text class="title" x={side / 2.0} y={side + 32.0}>"Extra sag on gauge 1"</text>
  </g>
  <g class="axis gauge-second">
    for marks in scale.lines(scale.low.second) {
      <path class.zero={marks == 0} d="M0 {scale.y_of(marks)}h{side}"/>
      <text x="-14" y={scale.y_of(marks)} dy="0.35em">{words.signed(marks)}</text>
    }
    <text class="title" transform="translate(-32 {side / 2.0}) rotate(-90)">
      "Extra sag on gauge 2"
    </text>
  </g>
}

// Cross hairs on the real reading.
view Sight(place: Vector, size: F64) {
  live half = size / 2.0

  <g class="sight">
    <path d="M{place.x} {side}V{place.y + @half}M0 {place.y}H{place.x - @half}"/>
    <rect x={place.x - @half} y={place.y - @half} width={size} height={size} rx="2"/>
  </g>
}

// The suspects that the arrow keys go through, from left to right. Of those that share a square,
// it's the one that's drawn on top.
fn stops_among(outcomes: [Outcome]) -> List<Int> {
  in_order = outcomes.sorted_by(outcome => (outcome.extra.first, outcome.extra.second))
  Map.of(in_order, outcome => (outcome.extra, outcome.suspect)).values()
}

fn suspects_at(extra: Reading, outcomes: [Outcome]) -> List<Int> {
  outcomes.filter(outcome => outcome.extra == extra).map(outcome => outcome.suspect)
}

fn struts_at(extra: Reading, outcomes: [Outcome]) -> List<Int> {
  suspects_at(extra, outcomes).flat_map(suspect => play.survey.suspects[suspect].struts)
}

fn names_at(extra: Reading, outcomes: [Outcome]) -> List<Text> {
  suspects_at(extra, outcomes).map(suspect => play.survey.name_of(suspect))
}

fn tip_for(outcome: Outcome, outcomes: [Outcome]) -> Text {
  extra = outcome.extra
  "{words.shortened(names_at(extra, outcomes), 6)}: {words.signed(extra.first)} and {words.signed(extra.second)}"
}

// Suspects that share a square share a label.
fn labels_for(outcomes: [Outcome], scale: Scale) -> List<Label> {
  if outcomes.size > most_labeled { return [] }
  var wanted = List<Label>()
  for extra in Set.of(outcomes.map(outcome => outcome.extra)) {
    names = names_at(extra, outcomes)
    text = if names.size <= 3 { names.join(", ") } else { "{names[0]} & {names.size - 1} more" }
    wanted.push(Label { text, center: scale.place_of(extra) })
  }

  plot.place_labels(wanted, scale.square_size())
}
