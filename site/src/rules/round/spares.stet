// The spares, each of which replaces one strut when the cart is sent.
part of round

// There aren't too many spares, and each is in a strut of its own.
pub spec fn could_be_fitted(survey: Survey, struts: [Int]) -> Bool {
  struts.size <= survey.bridge.most and every i, strut in struts {
    0 <= strut < survey.truss.struts.size and every earlier in 0..i { struts[earlier] != strut }
  }
}

pub fn Round.spares_left(self) -> Int { @puzzle.survey.bridge.most - @replaced.size }

// Fits a spare in place of the strut, or takes back one that's there. Returns false if there's no
// spare to fit, or it's too late.
pub fn Round.toggle_spare(edit self, strut: Int) -> Bool {
  require 0 <= strut < @puzzle.survey.truss.struts.size
  spec has_spare = old (@replaced.size < @puzzle.survey.bridge.most)
  claim result == (not old @is_cart_sent and (old @replaced.has(strut) or has_spare))
  claim every other: Int {
    @replaced.has(other) == (old @replaced.has(other) != (result and other == strut))
  }

  claim identical(self, Round { ..old self, replaced: @replaced })

  if @is_cart_sent { return false }
  if @replaced.has(strut) {
    @replaced.retain(other => other != strut)
    return true
  }

  if @spares_left() == 0 { return false }
  @replaced.push(strut)
  true
}

pub spec fn is_same_but_for_spares(before: Round, after: Round) -> Bool {
  identical(after.puzzle, before.puzzle)
    and after.notes == before.notes
    and after.saved() == SavedRound { ..before.saved(), replaced: after.replaced }
}

// Puts the spares back where they once were.
internal fn Round.refit_spares(edit self, take struts: List<Int>) {
  proved require could_be_fitted(@puzzle.survey.value, struts) and not @is_cart_sent
  claim identical(self, Round { ..old self, replaced: struts })

  @replaced = struts
}
