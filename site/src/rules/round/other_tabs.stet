// How a round takes in what another tab has spent on the same puzzle.
part of round

// A way that's still free gives way to the other tab's. Of two that aren't, guided wins.
pub spec fn shared_way(ours: Round, theirs: Round) -> Way {
  if ours.is_way_free() { return theirs.way }
  if ours.way == :solo and (theirs.way == :solo or theirs.is_way_free()) { :solo } else { :guided }
}

// The kept theories all stay, and so do ours while there's room. None is made up.
pub spec fn shares_theories(ours: Round, kept: Round, after: Round) -> Bool {
  after.theories.starts_with(kept.theories)
    and (every theory in ours.theories { after.theories.has(theory) or after.theories_left() == 0 })
    and every theory in after.theories { ours.theories.has(theory) or kept.theories.has(theory) }
}

// Takes in the way, the readings, the hint and the theories of another tab's round. Two rounds only
// part ways if a move couldn't be saved.
pub fn Round.catch_up(edit self, other: Round) {
  proved require identical(other.puzzle, @puzzle)
  claim identical(self, Round {
    ..old self,
    way: @way,
    notes: @notes,
    theories: @theories,
    was_helped: @was_helped,
  })

  claim shares_theories(old self, other, self)
  claim @way == shared_way(old self, other)
  claim @was_helped == (old @was_helped or other.was_helped)
  claim @notes.starts_with(old @notes)
  claim every note in @notes { (old @notes).has(note) or other.tried().has(note.setup) }
  claim every note in other.notes { not @can_read(note.setup) }

  if @is_way_free() or (other.way == :guided and not other.is_way_free()) { @way = other.way }
  for theory in replace(edit @theories, other.theories) {
    if @has_room_for(theory) { @theories.push(theory) }
  }

  for count, note in other.notes {
    invariant every earlier in other.notes[..count] { not @can_read(earlier.setup) }

    @take_reading(note.setup)
  }

  if other.was_helped { @was_helped = true }
}
