// The joints, and the coins and gauges on them. Any that isn't given a place is drawn with its
// joint at the origin.
import ../rules/gauges { Gauge }
import ../rules/truss { Joint, Support }
import ../rules/vector { Vector }
import ./pointer { Clickable, Control, Draggable }
import ./stage

const thread_length = 30
const coin_thickness = 7

// A joint that takes no coins: a support, or any joint once the cart has been sent.
pub view PlainJoint(joint: Joint, place: Vector) {
  <g transform={stage.moved_to(place)}>
    <Bearing support={joint.support}/>
    <g class="pin"><Head name={joint.name}/></g>
  </g>
}

// The pin of a joint that takes coins.
pub view DarkPin(joint: Int, name: Str, is_beckoning: Bool, ...Clickable) {
  <Clickable
    target={:joint(joint)}
    class="pin"
    role="button"
    tabindex="0"
    aria-label="Hang a coin from {name}"
    ...
  >
    if is_beckoning { <circle class="ripple" r="14"/> }
    <Head name={name}/>
  </Clickable>
}

view Head(name: Str) {
  <circle class="reach" r="24"/>
  <circle class="head" r="13"/>
  <text dy="0.36em">{name}</text>
}

view Bearing(support: Support) {
  match support {
    :pin => <path class="bearing" d="M0 0l16 28h-32z"/>
    :roller => {
      <path class="bearing" d="M0 0l15 20h-30z"/>
      for x in [-10, 0, 10] { <circle class="bearing" cx={x} cy="24" r="4"/> }
    }
    :free => {}
  }
}

// The count has a disk of its own, so that no strut shows through it. It's kept clear of the tags
// at the struts' middles: on the top coin, or beside that if a post runs down behind the stack.
pub view Stack(joint: Str, count: Int, is_on_post: Bool) {
  live bottom = thread_length + count * coin_thickness

  <Control class="stack-of-coins" role="button" tabindex="-1" aria-label="Lift a coin from {joint}">
    <rect class="reach" x="-26" y="20" width="52" height={@bottom - 8}/>
    <path class="thread" d="M0 0V{@bottom + 4}m-9 0h18"/>
    for i in 0..count {
      <rect
        class="coin"
        x={-17 + i * 7 % 3 - 1}
        y={thread_length + i * coin_thickness + 2}
        width="34"
        height={coin_thickness}
        rx="3"
      />
    }
    <g transform="translate({if is_on_post { 26 } else { 0 }} {thread_length + 5})">
      <circle class="count-disk" r="9"/>
      <text class="count" dy="0.36em">"{count}"</text>
    </g>
  </Control>
}

// One that's leaning leaves room for the coins that hang over it.
pub view PlacedGauge(gauge: Gauge, is_leaning: Bool) {
  live lean = if is_leaning { -60 } else { 0 }

  <Draggable piece={:gauge(gauge)} class="gauge gauge-{gauge.name}">
    <path class="plunger" d="M0 -32V-14" transform="rotate({@lean})"/>
    <g transform="rotate({@lean}) translate(0 -46) rotate({-@lean})">
      <circle class="reach" r="26"/>
      <circle class="case" r="17"/>
      <circle class="face" r="12"/>
      <text dy="0.36em">"{gauge.number}"</text>
    </g>
  </Draggable>
}
