// Guided or Solo. Switching is free at first, and after that a round can only turn guided.
part of round

// In a guided round the page works out the suspects, and in a solo one the player does.
pub table Way | title: Str {
  guided      | "Guided"
  solo        | "Solo"
}

Way is Json

// A round that's guided once it has a reading or a hint is guided for good.
pub spec fn stays_guided(before: Round, after: Round) -> Bool {
  if before.way == :guided and (before.notes.size > 0 or before.was_helped) {
    after.way == :guided and (after.notes.size > 0 or after.was_helped)
  }
}

pub fn Round.is_way_free(self) -> Bool {
  claim result == (@notes.size == 0 and not @was_helped and not @is_cart_sent)

  @notes.is_empty() and not @was_helped and not @is_cart_sent
}

// Does nothing once the way is no longer free.
pub fn Round.pick_way(edit self, way: Way) {
  claim identical(self, Round { ..old self, way: old (if @is_way_free() { way } else { @way }) })

  if @is_way_free() { @way = way }
}

pub fn Round.turn_guided(edit self) {
  claim identical(self, Round { ..old self, way: old (if @is_cart_sent { @way } else { :guided }) })

  if not @is_cart_sent { @way = :guided }
}
