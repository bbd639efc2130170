import ../rules/bridges { Bridge }

test "whichever strut snaps, the cart and some debris reach the river, and nothing flies away" (
  bridge: Bridge,
) {
  truss = bridge.truss()
  for strut in 0..truss.struts.size {
    at_rest = stage.rest_places(truss)
    var wreck = Wreck(truss, at_rest, strut, stage.wheels_at(truss, at_rest, 10.0))
    wreck.fall_until(3.0)
    places = wreck.points.map(point => point.place)
    expect wreck.debris().any(piece => max(piece.from.y, piece.to.y) > stage.water_level)
    expect wreck.wheels().0.y > stage.water_level
    expect places.all(place => 0.0 < place.x < stage.width and 0.0 < place.y < stage.height)
  }
}

// BC is the footbridge's strut 6.
test "the missed struts' layer has their pieces and the joints at their ends, and no others" {
  truss = Bridge.footbridge.truss()
  at_rest = stage.rest_places(truss)
  layers = Wreck(truss, at_rest, 6, stage.wheels_at(truss, at_rest, 6.0)).layers(truss, [6])
  expect layers.missed.debris.map(piece => piece.strut) == [6, 6]
  expect not layers.rest.debris.any(piece => piece.strut == 6)
  expect layers.missed.joints.keys() == [1, 2] and layers.rest.joints.keys() == [0, 3, 4, 5, 6]
}
