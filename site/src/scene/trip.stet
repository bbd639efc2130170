// The bridge while the cart crosses it, and afterward.
import ../play
import ../rules/crossing
import ../rules/framework { Framework }
import ../rules/round { Verdict }
import ../rules/strain
import ../rules/vector { Vector }
import ./cart { Cart, parking_place }
import ./joints { Bearing, Pin }
import ./landscape { River }
import ./stage
import ./struts { Strut }
import ./wreck { Debris, Wreck, steps_per_second }

// In the truss's units a second.
const cart_speed = 5.0
const collapse_seconds = 3.0

pub view Trip(verdict: Verdict) {
  var cart_x = parking_place
  var wreck: Wreck? = none

  live weights = crossing.cart_weights(play.truss, @cart_x)
  live repaired = Framework(play.truss, verdict.missed)
  live bent = stage.bent_places(play.truss, @repaired.movements(@weights))
  live places = if @wreck is some(wreck) { wreck.places() } else { @bent }
  live wheels = if @wreck is some(wreck) {
    wreck.wheels()
  } else {
    stage.wheels_at(play.truss, @bent, @cart_x)
  }

  live debris = @wreck?.debris() else []

  // Where two pieces lie together, the shorter is on top.
  live missed = @debris
    .filter(piece => verdict.missed.has(piece.strut))
    .sorted_by(piece => -(piece.to - piece.from).length())
  live ends_of_missed = @missed.flat_map(piece => [
    play.truss.struts[piece.strut].from,
    play.truss.struts[piece.strut].to,
  ])

  fn roll_to(stop: F64) {
    began = await Window.next_frame()
    while @cart_x < stop {
      @cart_x = min(parking_place + cart_speed * await seconds_since(began), stop)
    }
  }

  fn collapse(snapped: Int) {
    var falling = Wreck(play.truss, @bent, snapped, @wheels), steps = 0
    began = await Window.next_frame()
    while F64(steps) < collapse_seconds * F64(steps_per_second) {
      seconds = min(await seconds_since(began), collapse_seconds)
      while F64(steps) < seconds * F64(steps_per_second) {
        falling.step()
        steps += 1
      }

      @wreck = falling
    }
  }

  task play_out {
    if verdict.snap is some(snap) {
      await roll_to(play.truss.joints[snap.joint].place.x)
      await collapse(snap.strut)
    } else {
      await roll_to(play.truss.length() - parking_place)
    }

    play.end_trip()
  }

  <Cart wheels={@wheels}/>
  if @wreck is none { <Whole places={@places} weights={@weights}/> }
  <Broken debris={@debris.filter(piece => not verdict.missed.has(piece.strut))}/>
  for joint in 0..play.truss.joints.size if not @ends_of_missed.has(joint) {
    <Joint joint={joint} place={@places[joint]}/>
  }
  <River/>

  // What was missed is in front of all else, with the letters at its ends, wherever it has fallen.
  <Broken debris={@missed} is_missed={true}/>
  for joint in 0..play.truss.joints.size if @ends_of_missed.has(joint) {
    <Joint joint={joint} place={@places[joint]}/>
  }
}

view Joint(joint: Int, place: Vector) {
  <g transform={stage.moved_to(place)}>
    <Bearing support={play.truss.joints[joint].support}/>
    <Pin name={play.truss.joints[joint].name}/>
  </g>
}

// Waits for the next frame. Time skips to the end for someone who has asked for less motion, or who
// has come back to a round that's over.
fn seconds_since(began: F64) -> F64 {
  now = await Window.next_frame()
  if stage.is_motion_reduced() or not play.is_cart_rolling {
    F64.infinity()
  } else {
    (now - began) / 1000.0
  }
}

view Whole(places: List<Vector>, weights: List<F64>) {
  live strains = strain.strains(play.truss, weights)

  for i, strut in play.truss.struts key i {
    <Strut
      name={strut.name}
      from={places[strut.from]}
      to={places[strut.to]}
      strain={@strains[i]}
      is_replaced={play.round.replaced.has(i)}
    />
  }
}

view Broken(debris: List<Debris>, is_missed: Bool = false) {
  for i, piece in debris key i {
    <Strut
      name={play.truss.struts[piece.strut].name}
      from={piece.from}
      to={piece.to}
      is_missed={is_missed}
    />
  }
}
