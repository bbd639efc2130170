// The choice between Guided and Solo.
import ../play
import ../rules/round { Way }
import ./segments { Segment, Segments }

pub view Ways() {
  <div class="ways">
    <Segments label="Way to play" aria-describedby="way-terms">
      for way in Way.all {
        <Segment
          name="way"
          label={way.title}
          is_picked={way == play.round.way}
          is_disabled={not can_pick(way)}
          on.pick={play.pick_way(way)}
        />
      }
    </Segments>
    <p id="way-terms" class="muted">{terms()}</p>
  </div>
}

fn can_pick(way: Way) -> Bool {
  way == play.round.way
    or play.round.is_way_free()
    or (way == :guided and not play.round.is_cart_sent)
}

fn terms() -> Str {
  if play.round.is_cart_sent { return "Pick again in the next round." }
  if play.round.is_way_free() { return "Free to switch until a reading or a hint." }
  if play.round.way == :solo {
    "If you pick Guided, this round stays guided."
  } else {
    "This round stays guided."
  }
}
