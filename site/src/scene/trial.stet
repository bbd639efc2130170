// The bridge while the cart crosses it, and afterward.
import ../play
import ../rules/crossing
import ../rules/framework { Framework }
import ../rules/round { Verdict }
import ../rules/strain
import ../rules/vector { Vector }
import ./cart { Cart, parking_place }
import ./joints { Bearing, Pin }
import ./stage
import ./struts { Strut }
import ./wreck { Debris, Wreck, steps_per_second }

// In the truss's units a second.
const cart_speed = 5.0
const collapse_seconds = 3.0

pub view Trial(verdict: Verdict) {
  var cart_x = parking_place
  var wreck: Wreck? = none

  live weights = crossing.cart_weights(play.truss, @cart_x)
  live repaired = Framework(play.truss, verdict.missed)
  live bent = stage.bent_places(play.truss, @repaired.movements(@weights))
  live places = if @wreck is some(wreck) { wreck.places() } else { @bent }
  live wheels = if @wreck is some(wreck) {
    wreck.wheels()
  } else {
    stage.wheels_at(play.truss, @bent, @cart_x)
  }

  fn roll_to(stop: F64) {
    began = await Window.next_frame()
    while @cart_x < stop {
      @cart_x = min(parking_place + cart_speed * await seconds_since(began), stop)
    }
  }

  fn collapse(snapped: Int) {
    var falling = Wreck(play.truss, @bent, snapped, @wheels), steps = 0
    began = await Window.next_frame()
    while F64(steps) < collapse_seconds * F64(steps_per_second) {
      seconds = min(await seconds_since(began), collapse_seconds)
      while F64(steps) < seconds * F64(steps_per_second) {
        falling.step()
        steps += 1
      }

      @wreck = falling
    }
  }

  task play_out {
    if verdict.snap is some(snap) {
      await roll_to(play.truss.joints[snap.joint].place.x)
      await collapse(snap.strut)
    } else {
      await roll_to(play.truss.length() - parking_place)
    }

    play.finish()
  }

  <Cart wheels={@wheels}/>
  if @wreck is some(wreck) {
    <Broken debris={wreck.debris()} missed={verdict.missed}/>
  } else {
    <Whole places={@places} weights={@weights}/>
  }
  for i, joint in play.truss.joints key i {
    <g transform={stage.moved_to(@places[i])}>
      <Bearing support={joint.support}/>
      <Pin name={joint.name}/>
    </g>
  }
}

// Waits for the next frame. Time skips to the end for someone who has asked for less motion, or who
// has come back to a round that's over.
fn seconds_since(began: F64) -> F64 {
  now = await Window.next_frame()
  if stage.is_motion_reduced() or play.is_finished {
    F64.infinity()
  } else {
    (now - began) / 1000.0
  }
}

view Whole(places: List<Vector>, weights: List<F64>) {
  live strains = strain.strains(play.truss, weights)

  for i, strut in play.truss.struts key i {
    <Strut
      name={strut.name}
      from={places[strut.from]}
      to={places[strut.to]}
      strain={@strains[i]}
      is_replaced={play.round.replaced.has(i)}
    />
  }
}

// The struts that were soft are lit up.
view Broken(debris: List<Debris>, missed: List<Int>) {
  for i, piece in debris key i {
    <Strut
      name={play.truss.struts[piece.strut].name}
      from={piece.from}
      to={piece.to}
      is_lit={missed.has(piece.strut)}
    />
  }
}
