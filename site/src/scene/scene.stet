// The picture of the bridge, which is also where it's played with.
import ../play
import ./bench { Bench }
import ./cart { Cart }
import ./landscape { Backdrop, Ground, River }
import ./pointer { Picture }
import ./trip
import ./under_cart { Broken, Whole }

pub view Scene() {
  // The element is another file's, so it needs a class for scene.css to reach it.
  <Picture
    id="scene"
    class="scene"
    class.dragging={play.grip is not none}
    role="group"
    aria-label="The bridge"
  >
    <Backdrop/>
    <Ground truss={play.truss}/>
    match trip.phase {
      :waiting => <Bench key={play.bridge}/>
      :rolling(pose) => {
        <Cart wheels={pose.wheels}/>
        <Whole pose={pose}/>
      }
      :falling(wheels, layers) => {
        <Cart wheels={wheels}/>
        <Broken layer={layers.rest}/>
      }
    }

    // The river is in front of the bridge, so that whatever falls in is under water. Only what was
    // missed is in front of that, since the player has to see it wherever it has fallen.
    <River/>
    if trip.phase is :falling(_, layers) { <Broken layer={layers.missed} is_missed={true}/> }
  </Picture>
}
