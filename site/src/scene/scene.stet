// The picture of the bridge, which is also where it's played with.
import ../play
import ../rules/gauges { Gauge }
import ./joints { Pin, Probe, Stack }
import ./landscape { Backdrop, Ground, River }
import ./stage
import ./struts { Strut }

live places = stage.bent_places(play.truss, play.movements)

pub view Scene() {
  <svg viewBox="0 0 {stage.width} {stage.height}" role="group" aria-label="The bridge">
    <Backdrop/>
    <Ground truss={play.truss}/>
    for i, strut in play.truss.struts key i {
      <Strut
        name={strut.name}
        from={@places[strut.from]}
        to={@places[strut.to]}
        strain={play.strains[i]}
      />
    }
    for i, place in @places key i {
      <g transform={stage.moved_to(place)}><Joint joint={i}/></g>
    }
    for gauge in Gauge.all {
      <g transform={stage.moved_to(@places[play.setup.gauges.joint_of(gauge)])}>
        <Probe gauge={gauge}/>
      </g>
    }
    <River/>
  </svg>
}

view Joint(joint: Int) {
  live name = play.truss.joints[joint].name
  live count = play.setup.coins.stacks[joint]

  if @count > 0 {
    <Stack
      count={@count}
      role="button"
      aria-label="Lift a coin from {@name}"
      on.click={play.lift_coin(joint)}
    />
  }
  if play.truss.joints[joint].support == :free {
    <Pin
      name={@name}
      role="button"
      aria-label="Hang a coin from {@name}"
      on.click={play.hang_coin(joint)}
    />
  } else {
    <Pin name={@name}/>
  }
}
