import ./bridges { Bridge }

fn setup_of(truss: Truss, hooks: [Int], first: Int, second: Int) -> Setup {
  var coins = Coins(truss.joints.size)
  for joint in hooks { _ = coins.hang(joint) }
  Setup { coins, gauges: Gauges { first, second } }
}

// Six coins on C put 3, 4.5, 1.5, -6, -3, -5, 5, 2.5, -2.5, 2.5 and -2.5 in the footbridge's
// struts, and six on E give the mirror image. By virtual work C sags by (76.5 × 6 + 75 × 5) / 30 =
// 27.8, and E by (65.25 × 6 + 37.5 × 5) / 30 = 19.3. A soft AC adds 2 × 9 × 6 / 30 = 3.6 at C, and
// 1.8 at E.
test "the footbridge reads as worked out by hand" {
  truss = Bridge.footbridge.truss()
  setup = setup_of(truss, [2, 2, 2, 2, 2, 2], 2, 4)
  expect Response(truss, []).reading(setup) == Reading { first: 28, second: 19 }
  expect Response(truss, [0]).reading(setup) == Reading { first: 31, second: 21 }
}

test "a reading is the whole framework's sag, to the nearest mark" (
  bridge: Bridge,
  weak: List<u8>,
  hooks: List<u8>,
  at: u8,
) {
  truss = bridge.truss()
  count = truss.joints.size
  soft = weak.map(n => Int(n) % truss.struts.size)
  setup = setup_of(truss, hooks.map(n => Int(n) % count), Int(at) % count, (Int(at) + 1) % count)

  moved = Framework(truss, soft).movements(setup.coins.weights())
  reading = Response(truss, soft).reading(setup)
  for gauge in Gauge.all {
    expect F64(reading.on(gauge)).is_near(-moved[setup.gauges.joint_of(gauge)].y, 0.50001)
  }
}

test "a gauge that's moved onto the other changes places with it" {
  gauges = Gauges { first: 1, second: 2 }
  expect gauges.moved(:first, 2) == Gauges { first: 2, second: 1 }
  expect gauges.moved(:second, 1) == Gauges { first: 2, second: 1 }
  expect gauges.moved(:second, 5) == Gauges { first: 1, second: 5 }
}
