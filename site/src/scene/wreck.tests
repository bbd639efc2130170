import ../rules/bridges { Bridge }

test "whichever strut snaps, something reaches the river and nothing flies away" (bridge: Bridge) {
  truss = bridge.truss()
  for strut in 0..truss.struts.size {
    var wreck = Wreck(truss, stage.rest_places(truss), strut)
    for _ in 0..3 * steps_per_second { wreck.step() }
    places = wreck.places()
    expect places.any(place => place.y > stage.water_level)
    expect places.all(place => 0.0 < place.x < stage.width and 0.0 < place.y < stage.height)
  }
}
