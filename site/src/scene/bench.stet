// The bridge while it's being tested, with its coins and gauges.
import ../play
import ../rules/deduction { Standing }
import ../rules/gauges { Gauge }
import ../rules/vector { Vector }
import ../selection
import ./cart { Cart, parking_place }
import ./joints { DarkPin, PlacedGauge, PlainJoint, Stack }
import ./pointer { Clickable, Draggable }
import ./stage
import ./struts { PencilMark, Strut, Tag }

const settling_ms = 700.0

pub view Bench() {
  live target = stage.bent_places(play.truss, play.movements)
  var places = stage.rest_places(play.truss)

  // The bridge bounces a little on its way to each new shape, and then takes that shape exactly.
  task settle {
    restart on @target

    start = copy @places
    began = await Window.next_frame()
    while not stage.is_motion_reduced() {
      time = (await Window.next_frame() - began) / settling_ms
      if time >= 1.0 { break }
      share = 1.0 - (-5.0 * time).exp() * (14.0 * time).cos()
      @places = List.filled_by(start.size, i => start[i].toward(@target[i], share))
    }

    @places = @target
  }

  <Cart wheels={stage.wheels_at(play.truss, stage.rest_places(play.truss), parking_place)}/>
  for i, strut in play.truss.struts key i {
    <Member strut={i} from={@places[strut.from]} to={@places[strut.to]}/>
  }
  for i, place in @places key i {
    if play.truss.joints[i].support == :free {
      <g transform={stage.moved_to(place)}><Hook joint={i}/></g>
    } else {
      <PlainJoint joint={play.truss.joints[i]} place={place}/>
    }
  }
  for gauge in Gauge.all {
    joint = play.setup.gauges.joint_of(gauge)
    <g transform={stage.moved_to(@places[joint])} aria-hidden="true">
      <PlacedGauge gauge={gauge} is_leaning={has_coins_overhead(joint)}/>
    </g>
  }

  // Before the first reading every strut is a suspect, and tags would only be clutter.
  if play.guidance is some(guidance) and not play.round.notes.is_empty() {
    <Tags places={@places} standings={guidance.standings}/>
  }
  for i, strut in play.truss.struts key i {
    mark = play.marks.get(i) else continue
    <PencilMark
      strut={strut.name}
      place={@places[strut.from].toward(@places[strut.to], 0.5)}
      mark={mark}
    />
  }
}

fn has_coins_overhead(joint: Int) -> Bool {
  here = play.truss.joints[joint].place
  for i, other in play.truss.joints {
    if other.place.x == here.x and other.place.y > here.y and play.setup.coins.stacks[i] > 0 {
      return true
    }
  }

  false
}

fn has_post_below(joint: Int) -> Bool {
  here = play.truss.joints[joint].place
  play.truss.struts.any(strut => {
    if strut.from != joint and strut.to != joint { return false }
    end = play.truss.joints[if strut.from == joint { strut.to } else { strut.from }].place
    end.x == here.x and end.y < here.y
  })
}

view Tags(places: List<Vector>, standings: List<Standing>) {
  for i, strut in play.truss.struts if standings[i] != :cleared key i {
    <Tag
      strut={strut.name}
      place={places[strut.from].toward(places[strut.to], 0.5)}
      standing={standings[i]}
    />
  }
}

// The repair panel has a button for each strut, which serves the keyboard.
view Member(strut: Int, from: Vector, to: Vector) {
  <Clickable
    target={:strut(strut)}
    style.cursor="pointer"
    on.pointerenter={selection.light([strut])}
    on.pointerleave={selection.light([])}
  >
    <Strut
      name={play.truss.struts[strut].name}
      from={from}
      to={to}
      strain={selection.strains[strut]}
      is_replaced={play.round.replaced.has(strut)}
      is_lit={selection.lit_struts.has(strut)}
    />
  </Clickable>
}

view Hook(joint: Int) {
  live name = play.truss.joints[joint].name
  live count = play.setup.coins.stacks[joint]

  // This group stays when its coins are dragged away, so that it keeps hold of the pointer.
  <Draggable piece={:stack(joint)}>
    if @count > 0 {
      <Stack joint={@name} count={@count} is_on_post={has_post_below(joint)}/>
    }
  </Draggable>
  <DarkPin
    joint={joint}
    name={@name}
    is_beckoning={play.setup.coins.hung() == 0 and play.round.notes.is_empty()}
    on.keydown={press_key(joint, event)}
  />
}

fn press_key(joint: Int, event: KeyEvent) {
  if event.ctrl or event.meta or event.alt { return }
  match event.key {
    "Enter" | " " => play.hang_coin(joint)
    "Backspace" | "Delete" => play.lift_coin(joint)
    "1" => play.move_gauge(:first, joint)
    "2" => play.move_gauge(:second, joint)
    else => return
  }

  event.prevent_default()
}
