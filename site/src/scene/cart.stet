// The cart, with its load of ingots.
import ../rules/crossing { ramp_length }
import ../rules/vector { Vector }
import ./stage

// Where it waits, as a distance from the left bank.
pub const parking_place: F64 = -ramp_length - 0.1

const wheel_radius = 10.0

pub view Cart(wheels: (Vector, Vector)) {
  live middle = wheels.0.toward(wheels.1, 0.5)
  live turn = (@middle.x / wheel_radius).to_degrees()

  <g
    class="cart"
    role="img"
    aria-label="The cart"
    transform="{stage.moved_to(@middle)} rotate({(wheels.1 - wheels.0).degrees()})"
  >
    <path class="ingots" d="M-25 -44l3 -10h17l3 10zM1 -44l3 -10h17l3 10zM-12 -54l3 -10h17l3 10z"/>
    <path class="body" d="M-31 -45h62l-5 25h-52z"/>
    <path class="planks" d="M-29 -37h58M-27 -29h54"/>
    for side in [-18, 18] {
      <g class="wheel" transform="translate({side} -16) rotate({@turn})">
        <circle r={wheel_radius - 1.5}/>
        <path d="M-8 0h16M0 -8v16"/>
      </g>
    }
  </g>
}
