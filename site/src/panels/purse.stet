// The strip under the picture, with the coins that are left, Undo and the meaning of the colors.
import ../play
import ../rules/coins { purse }
import ../rules/gauges { Gauge }
import ../selection
import ./segments { Segment, Segments }
import ./undo { Undo }

pub view Purse() {
  live left = play.setup.coins.in_purse()

  <div class="strip">
    <div class="purse" role="img" aria-label="{@left.with_noun("coin", "coins")} in the purse">
      for i in 0..purse { <span class="slot" class.full={i < @left}></span> }
    </div>
    <button class="small" disabled={@left == purse} on.click={play.lift_all_coins()}>
      "Lift all"
    </button>
    <Undo/>
    if not play.round.is_cart_sent { <ColorChoice/> }
    <div class="legend">
      <p class="whose" aria-live="polite">{whose_colors()}</p>
      <ul aria-label="Colors">
        <li><span class="swatch stretched">"‹ ›"</span>"stretched"</li>
        <li><span class="swatch squeezed">"› ‹"</span>"squeezed"</li>
        <li><span class="swatch"></span>"spared"</li>
      </ul>
    </div>
  </div>
}

view ColorChoice() {
  <Segments label="Color the struts for">
    <Segment
      name="colors"
      label="Coins"
      is_picked={selection.colored_gauge is none}
      on.pick={selection.color_for(none)}
    />
    for gauge in Gauge.all {
      <Segment
        name="colors"
        label="Gauge {gauge.number}"
        is_picked={selection.colored_gauge == gauge}
        on.pick={selection.color_for(gauge)}
      />
    }
  </Segments>
}

fn whose_colors() -> Text {
  if play.round.is_cart_sent { return "The cart's colors, in a sound bridge" }
  gauge = selection.colored_gauge else return "The coins' colors, in a sound bridge"
  joint = play.truss.joints[play.setup.gauges.joint_of(gauge)]
  "Gauge {gauge.number}'s colors, as for six coins on {joint.name}"
}
