// What a click in the picture does. Each coin bends the bridge under the pointer, so clicks in one
// place stay with the joint or the stack that the first of them hit.
import browser
import ../play
import ../rules/vector { Vector }
import ../selection
import ./dragging

pub type Target = joint(Int) | stack(joint: Int) | gauge | strut(Int) | scenery

// What the first click hit, and where that was.
data Streak { target: Target, place: Vector }

var streak: Streak? = none

// Where the pointer last came up. A tap's own click won't do, since the browser nudges that onto
// the nearest control.
var released_at = Vector {}

// This is measured on the page, so that scrolling counts as pointing somewhere else.
fn place_of(event: PointerEvent) -> Vector {
  Vector { x: event.client_x + window.scroll_x, y: event.client_y + window.scroll_y }
}

pub fn release(event: PointerEvent) { @released_at = place_of(event) }

// It hears the pointer anywhere on the page.
pub fn follow(event: PointerEvent) {
  if @streak is some(streak) and dragging.has_strayed(event, place_of(event) - streak.place) {
    @streak = none
  }
}

pub fn click(hit: Target, event: PointerEvent) {
  event.stop_propagation()
  if hit is :stack(_) | :gauge and not dragging.is_click { return }

  // A click that no pointer made, as a screen reader's can be, has no place.
  if event.click_count == 0 { return act_on(hit) }

  // The rest of a double click stays with its stack, even if that's gone.
  is_repeat = @streak is some(streak) and (can_repeat(streak.target) or event.click_count > 1)
  if not is_repeat {
    @streak = if can_repeat(hit) { Streak { target: hit, place: @released_at } } else { none }
  }

  if @streak is not none { allow_double_press() }
  act_on(@streak?.target else hit)
}

fn can_repeat(target: Target) -> Bool {
  match target {
    :joint(_) => true
    :stack(joint) => play.setup.coins.stacks[joint] > 0
    :gauge | :strut(_) | :scenery => false
  }
}

fn act_on(target: Target) {
  match target {
    :joint(joint) => play.hang_coin(joint)
    :stack(joint) => play.lift_coin(joint)
    :strut(strut) => selection.use_tool(strut)
    :gauge | :scenery => {}
  }
}

// The keyboard can change the puzzle under a resting pointer.
task forget_streak {
  restart on play.bridge, play.round.is_cart_sent

  @streak = none
}

// For half a second after a click, Stet drops one on any control that has since moved there. A coin
// moves them all, so each control in the picture has this as its `data-allow-double-press`.
pub live double_press: Text? = if allow_double_press.running { "" } else { none }

action allow_double_press() {
  restart if running

  await sleep(1s)
}
