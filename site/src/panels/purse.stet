// The strip under the picture, with the coins that are left and the meaning of the colors.
import ../play
import ../rules/coins { purse }

pub view Purse() {
  live left = play.setup.coins.in_purse()

  <div class="strip">
    <div class="purse" role="img" aria-label="{@left.with_noun("coin", "coins")} in the purse">
      for i in 0..purse { <span class="slot" class.full={i < @left}></span> }
    </div>
    <button class="small" disabled={@left == purse} on.click={play.lift_all_coins()}>
      "Lift all"
    </button>
    <ul aria-label="Colors">
      <li class="intro">"In a sound bridge:"</li>
      <li><span class="swatch stretched">"‹ ›"</span>"stretched"</li>
      <li><span class="swatch squeezed">"› ‹"</span>"squeezed"</li>
      <li><span class="swatch"></span>"spared"</li>
    </ul>
  </div>
}
