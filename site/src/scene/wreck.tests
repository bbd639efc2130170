import ../rules/bridges { Bridge }

test "whichever strut snaps, the cart and some debris reach the river, and nothing flies away" (
  bridge: Bridge,
) {
  truss = bridge.truss()
  for strut in 0..truss.struts.size {
    at_rest = stage.rest_places(truss)
    var wreck = Wreck(truss, at_rest, strut, stage.wheels_at(truss, at_rest, 10.0))
    for _ in 0..3 * steps_per_second { wreck.step() }
    places = wreck.places()
    expect wreck.debris().any(piece => max(piece.from.y, piece.to.y) > stage.water_level)
    expect wreck.wheels().0.y > stage.water_level
    expect places.all(place => 0.0 < place.x < stage.width and 0.0 < place.y < stage.height)
  }
}
