// The title, and the choice of bridge.
import ../play
import ../rules/bridges { Bridge }

pub view Header() {
  <header>
    <h1>"Find the Soft Strut"</h1>
    <nav aria-label="Bridges">
      for bridge in Bridge.all { <Choice bridge={bridge}/> }
    </nav>
  </header>
}

view Choice(bridge: Bridge) {
  <button
    class="plain choice"
    aria-label={bridge.title}
    aria-current={if bridge == play.bridge { "true" }}
    on.click={if bridge != play.bridge { play.start(bridge) }}
  >
    <svg viewBox="-1 -5 22 10" aria-hidden="true"><path d={outline_of(bridge)}/></svg>
    <span class="name">{bridge.title}</span>
  </button>
}

// The truss as a path, centered from top to bottom.
fn outline_of(bridge: Bridge) -> Text {
  truss = bridge.truss()
  shift = 10.0 - truss.length() / 2.0
  points = truss.joints.map(joint => "{joint.place.x + shift} {truss.middle().y - joint.place.y}")
  truss.struts.map(strut => "M{points[strut.from]}L{points[strut.to]}").join("")
}
