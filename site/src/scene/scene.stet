// The picture of the bridge, which is also where it's played with.
import ../play
import ./bench { Bench }
import ./landscape { Backdrop, Ground, River }
import ./pointer { Picture }
import ./trip { Trip }

pub view Scene() {
  <Picture
    id="scene"
    class="scene"
    class.dragging={play.grip is not none}
    role="group"
    aria-label="The bridge"
  >
    <Backdrop/>
    <Ground truss={play.truss}/>
    if play.verdict is some(verdict) {
      <Trip verdict={verdict}/>
    } else {
      <Bench key={play.bridge}/>
      <River/>
    }
  </Picture>
}
