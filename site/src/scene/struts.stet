// The struts, colored by the work that they'd do in a sound bridge.
import ../rules/deduction { Standing }
import ../rules/mark { Mark }
import ../rules/strain { Strain }
import ../rules/vector { Vector }
import ../words
import ./stage

// A force of this many coins gets the full color.
const full_force = 7.0

// The strut is drawn along the x axis, with its middle at the origin.
pub view Strut(
  name: Str,
  from: Vector,
  to: Vector,
  strain: Strain = Strain { work: :spared, force: 0.0 },
  is_replaced: Bool = false,
  is_lit: Bool = false,
  is_missed: Bool = false,
) {
  live half = (to - from).length() / 2.0

  <g
    class="strut {strain.work.name}"
    class.lit={is_lit or is_missed}
    class.missed={is_missed}
    role="img"
    aria-label="Strut {name}, {strain.description()}"
    data-strut={name}
    transform="{stage.moved_to(from.toward(to, 0.5))} rotate({(to - from).degrees()})"
  >
    <rect class="glow" x={-@half} y="-15" width={2.0 * @half} height="30" rx="15"/>
    <rect class="wood" x={-@half} y="-6.5" width={2.0 * @half} height="13" rx="6"/>
    <rect
      class="tint"
      x={-@half}
      y="-5.5"
      width={2.0 * @half}
      height="11"
      opacity={tint_of(strain)}
    />
    <path class="arrows" d={arrows_for(strain)}/>
    if is_replaced { <Splint half={@half - 24.0}/> }
  </g>
}

// A steel frame marks a strut that's being replaced.
view Splint(half: F64) {
  <g class="splint">
    <rect x={-half} y="-10" width={2.0 * half} height="20" rx="5"/>
    for x in [-half + 9.0, half - 9.0] key x < 0.0 { <circle cx={x} r="2.5"/> }
  </g>
}

// A label on a strut that the readings haven't cleared.
pub view Tag(strut: Str, place: Vector, standing: Standing) {
  <g transform={stage.moved_to(place)} aria-hidden="true">
    <g class="tag {standing.name}" data-tagged={strut}>
      <circle r="12"/>
      <text dy="0.36em">
        if standing == :guilty { "!" } else { "?" }
      </text>
    </g>
  </g>
}

// The player's own note on a strut. It's a scrap of paper, so that it isn't taken for a tag.
pub view PencilMark(strut: Str, place: Vector, mark: Mark) {
  <g transform={stage.moved_to(place)} aria-hidden="true">
    <g class="penciled marked-{mark.name}" data-tagged={strut}>
      <rect x="-11" y="-11" width="22" height="22" rx="3"/>
      <text dy="0.36em">{words.sign_of(mark)}</text>
    </g>
  </g>
}

// Even a light force gets a clear tint, so that it isn't taken for none.
fn tint_of(strain: Strain) -> F64 {
  if strain.work == :spared { 0.0 } else { 0.3 + 0.7 * min(strain.force / full_force, 1.0) }
}

// The arrows say the same as the colors, for those who can't tell red from blue.
fn arrows_for(strain: Strain) -> Str {
  match strain.work {
    :stretched => "M-22 -3.5l-5 3.5l5 3.5M22 -3.5l5 3.5l-5 3.5"
    :squeezed => "M-27 -3.5l5 3.5l-5 3.5M27 -3.5l-5 3.5l5 3.5"
    :spared => ""
  }
}
