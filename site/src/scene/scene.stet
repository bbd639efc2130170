// The picture of the bridge, which is also where it's played with.
import ../play
import ./bench { Bench }
import ./clicking
import ./dragging
import ./landscape { Backdrop, Ground, River }
import ./stage
import ./trip { Trip }

pub view Scene() {
  <svg
    id="scene"
    class.dragging={play.grip is not none}
    viewBox="0 0 {stage.width} {stage.height}"
    role="group"
    aria-label="The bridge"
    on.pointermove={dragging.follow(event)}
    on.pointerup={dragging.release(event)}
    on.pointercancel={dragging.cancel(event)}
  >
    <g
      role="presentation"
      data-allow-double-press={clicking.double_press}
      on.pointerup={clicking.release(event)}
      on.click={clicking.click(:scenery, event)}
    >
      <Backdrop/>
      <Ground truss={play.truss}/>
      if play.verdict is some(verdict) {
        <Trip verdict={verdict}/>
      } else {
        <Bench key={play.bridge}/>
        <River/>
      }
    </g>
  </svg>
}
