// The title, the choice of bridge, and the way to the help.
import icons { Icon }
import widgets/dialog
import ../honors
import ../play
import ../rules/bridges { Bridge }
import ../session
import ./help { Help }

pub view Header() {
  var is_help_open = false

  <header>
    <h1>"Find the Soft Strut"</h1>
    <nav aria-label="Bridges">
      for bridge in Bridge.all { <Choice bridge={bridge}/> }
    </nav>
    <button on.click={@is_help_open = true}><Icon name={icons.circle_help}/>"How to play"</button>
  </header>
  if @is_help_open { <Help on.close={@is_help_open = false}/> }
}

action choose(bridge: Bridge) {
  skip if running

  if bridge == play.bridge { return }
  if session.unsaved is some(lost) {
    detail = "Your {lost} will be lost."
    if not await dialog.confirm("Leave this bridge?", detail: detail, accept: "Leave") { return }
  }

  play.go_to(bridge)
}

view Choice(bridge: Bridge) {
  live best = honors.shown_on(bridge, bridge == play.bridge and play.is_cart_rolling)
  live stars = @best.stars

  <button
    class="plain choice"
    aria-label={bridge.title}
    aria-description="{@stars.with_noun("star", "stars")}{if @best.has_medal { " and the medal" } else { "" }}"
    aria-current={if bridge == play.bridge { "true" }}
    on.click={choose(bridge)}
  >
    <svg viewBox="-1 -5 22 10" aria-hidden="true"><path d={outline_of(bridge)}/></svg>
    <span class="name">{bridge.title}</span>
    <span class="stars">
      <span class="won">{"★".repeat(@stars)}</span>
      {"☆".repeat(3 - @stars)}
      if @best.has_medal { <span class="medal"><Icon name={icons.award}/></span> }
    </span>
  </button>
}

// The truss as a path, centered from top to bottom.
fn outline_of(bridge: Bridge) -> Text {
  truss = bridge.truss()
  shift = 10.0 - truss.length() / 2.0
  points = truss.joints.map(joint => "{joint.place.x + shift} {truss.middle().y - joint.place.y}")
  truss.struts.map(strut => "M{points[strut.from]}L{points[strut.to]}").join("")
}
