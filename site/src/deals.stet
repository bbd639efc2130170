// Chooses which puzzle to open.
import router
import ./honors
import ./rules/bridges { Bridge }
import ./rules/shelf { Deal }
import ./saves

const deal_count = 1_000_000

// An address may leave out its bridge, its deal or both.
pub fn in_address() -> Deal {
  bridge = Bridge.from_name(router.query("bridge") else "") else honors.first_uncrossed()
  seed = router.query("deal")?.to_int() else return to_play(bridge)
  Deal { bridge, seed }
}

pub fn put_in_address(deal: Deal) {
  router.replace("?bridge={deal.bridge.name}&deal={deal.seed}")
}

// The bridge's latest round that was left unfinished, or else a new one.
pub fn to_play(bridge: Bridge) -> Deal {
  for left in shelf.unfinished(saves.all(), bridge) {
    if left.resumed() is not none { return left.deal }
  }

  unplayed(bridge)
}

pub fn unplayed(bridge: Bridge) -> Deal {
  played = saves.all().map(kept => kept.deal.seed)
  loop {
    seed = Random.below(deal_count)
    if not played.has(seed) { return Deal { bridge, seed } }
  }
}
