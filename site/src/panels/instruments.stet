// The two gauges, and the button that reads them.
import icons { Icon }
import widgets/list_keys
import ../play
import ../rules/gauges { Gauge }
import ../rules/round { Obstacle }
import ../words
import ./dial { Dial }

pub view Instruments() {
  <section class="panel instruments" aria-label="Gauges">
    <div class="panel dials">
      for gauge in Gauge.all { <Instrument gauge={gauge}/> }
    </div>
    <ReadButton/>
  </section>
}

view Instrument(gauge: Gauge) {
  live sound = play.sound_reading.on(gauge)
  live actual = play.reading?.on(gauge)

  <div class="instrument gauge-{gauge.name}">
    <Dial sound={@sound} actual={@actual}/>
    <div class="figures">
      <JointChoice gauge={gauge}/>
      <dl>
        <dt>"If sound"</dt>
        <dd>{words.plain(@sound)}</dd>
        <dt>"Measured"</dt>
        <dd>{@actual.map(marks => words.plain(marks)) else "?"}</dd>
        <dt>"Extra sag"</dt>
        <dd class="extra">{@actual.map(marks => words.signed(marks - @sound)) else "?"}</dd>
      </dl>
    </div>
  </div>
}

view JointChoice(gauge: Gauge) {
  // The browser would choose each joint that an arrow passes, and so displace the other gauge.
  fn press_key(event: KeyEvent) {
    if event.alt or event.meta or not event.target_is_self { return }
    move: list_keys.Move = match event.key {
      "ArrowDown" | "ArrowRight" => :next
      "ArrowUp" | "ArrowLeft" => :previous
      else => return
    }

    event.prevent_default()
    (joints, gauges) = (play.truss.free_joints(), play.setup.gauges)
    current = joints.find(gauges.joint_of(gauge))
    next = list_keys.item_after(move, current, joints.size, :leave, i => {
      joints[i] != gauges.first and joints[i] != gauges.second
    }) else return

    play.move_gauge(gauge, joints[next])
  }

  <label>
    "Gauge {gauge.number} on"
    <select
      value={play.setup.gauges.joint_of(gauge)}
      on.change={play.move_gauge(gauge, value)}
      on.keydown={press_key(event)}
    >
      for joint in play.truss.free_joints() {
        <option value={joint}>{play.truss.joints[joint].name}</option>
      }
    </select>
  </label>
}

view ReadButton() {
  live obstacle = play.round.obstacle_to(play.setup)
  live left = play.round.readings_left()

  <div class="panel reader">
    <button class="primary" disabled={@obstacle is not none} on.click={play.take_reading()}>
      <Icon name={icons.gauge}/>
      "Read the gauges"
    </button>
    <p class="allowance">
      "{@left.with_noun("reading", "readings")} left · par is {play.bridge.par}"
    </p>
    <p class="obstacle">
      if @obstacle is some(found) { {explanation_of(found)} }
    </p>
  </div>
}

table explanation_of(obstacle: Obstacle) -> Str {
  :no_coins         => "Hang some coins first."
  :already_read     => "This test is in the notebook."
  :no_readings_left => "The notebook is full."
  :cart_was_sent    => "The cart has been sent."
}
