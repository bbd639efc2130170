// The bridge once the cart has been sent, whole or in pieces.
import ../play
import ../rules/strain
import ./joints { PlainJoint }
import ./struts { Strut }
import ./trip { Pose }
import ./wreck { Layer }

pub view Whole(pose: Pose) {
  live strains = strain.strains(play.truss, pose.weights)

  for i, strut in play.truss.struts key i {
    <Strut
      name={strut.name}
      from={pose.places[strut.from]}
      to={pose.places[strut.to]}
      strain={@strains[i]}
      is_replaced={play.round.replaced.has(i)}
    />
  }
  for i, place in pose.places key i { <PlainJoint joint={play.truss.joints[i]} place={place}/> }
}

pub view Broken(layer: Layer, is_missed: Bool = false) {
  for i, piece in layer.debris key i {
    <Strut
      name={play.truss.struts[piece.strut].name}
      from={piece.from}
      to={piece.to}
      is_missed={is_missed}
    />
  }
  for i, place in layer.joints { <PlainJoint joint={play.truss.joints[i]} place={place}/> }
}
