// All that the pointer does in the picture. One press goes through up to four steps:
// - `press` picks up the stack or the gauge that it's on.
// - `drag` takes that piece from joint to joint.
// - `release` lets go of it.
// - `click` acts on what was hit, unless the press has become a drag.
// The views here attach those handlers, so the rest of the picture only says what each thing is.
import browser
import ../play
import ../rules/grip { Piece }
import ../rules/vector { Vector }
import ../selection
import ./stage

pub type Target = joint(Int) | piece(Piece) | strut(Int) | scenery

// The page's outermost element. Escape and pointing somewhere else count outside the picture too.
pub view Surroundings(children: view(), ...div) {
  <div
    on.keydown.escape={play.call_off_drag()}
    on.pointermove={end_streak_if_strayed(event)}
    on.pointerup={end_streak_if_strayed(event)}
    ...
  >
    children()
  </div>
}

// The picture's own element. A click on nothing in particular may still belong to a streak.
pub view Picture(children: view(), ...svg) {
  <svg
    viewBox="0 0 {stage.width} {stage.height}"
    on.pointermove={drag(event)}
    on.pointerup={release(event)}
    on.pointercancel={cancel(event)}
    ...
  >
    <Clickable target={:scenery}>children()</Clickable>
  </svg>
}

pub view Clickable(target: Target, children: view(), ...Control) {
  <Control role="presentation" on.click={click(target, event)} ...>children()</Control>
}

// An element keeps hold of the pointer, even outside the picture, only if it handles moves as well
// as presses. So this has an empty handler, and the moves go on to Picture.
pub view Draggable(piece: Piece, children: view(), ...Clickable) {
  <Clickable target={:piece(piece)} on.pointerdown={press(piece, event)} on.pointermove={} ...>
    children()
  </Clickable>
}

// For half a second after a click, Stet drops one on any control that has since moved there. A coin
// moves them all, so every control in the picture is one of these, which turns that off in a
// streak.
pub view Control(children: view(), ...g) {
  <g data-allow-double-press={if allow_double_press.running { "" }} ...>
    children()
  </g>
}

action allow_double_press() {
  restart if running

  await sleep(1s)
}

// Whether a pointer that has moved by this many pixels has left its place. No hand is quite still.
fn has_strayed(event: PointerEvent, moved: Vector) -> Bool {
  moved.length() > if event.touch { 12.0 } else { 8.0 }
}

fn place_in_window(event: PointerEvent) -> Vector {
  Vector { x: event.client_x, y: event.client_y }
}

// Measured this way, scrolling counts as pointing somewhere else.
fn place_on_page(event: PointerEvent) -> Vector {
  place_in_window(event) + Vector { x: window.scroll_x, y: window.scroll_y }
}

// The latest press that picked up a piece. Its place is in the window.
data Press { pointer_id: Int = 0, place: Vector = Vector {}, has_left_joint: Bool = false }

var last_press = Press {}

// A press stops being a click once it takes its piece to another joint, or is called off.
live is_drag = @last_press.has_left_joint or play.is_drag_called_off

// Where on the page the pointer last came up. A tap's own click won't do, since the browser nudges
// that onto the nearest control.
var released_at = Vector {}

fn press(piece: Piece, event: PointerEvent) {
  if event.button != 0 or play.grip is not none { return }
  @last_press = Press { pointer_id: event.id, place: place_in_window(event) }
  play.pick_up(piece)
}

// The event has to be the picture's own, since its size gives the scale.
fn drag(event: PointerEvent) {
  grip = play.grip else return
  if event.id != @last_press.pointer_id { return }

  moved = place_in_window(event) - @last_press.place
  if not @is_drag and not has_strayed(event, moved) { return }

  scale = stage.width / event.width
  places = stage.rest_places(play.truss)
  pointer = Vector { x: event.x, y: event.y } * scale
  carried = places[grip.home()] + moved * scale

  // A piece is held some way from its joint. Some people aim the pointer, and some aim the piece.
  nearest = play.truss.free_joints().min_by(joint => {
    min((places[joint] - pointer).length(), (places[joint] - carried).length())
  }) else return

  if nearest != grip.home() { @last_press.has_left_joint = true }
  play.drag_to(nearest)
}

fn release(event: PointerEvent) {
  @released_at = place_on_page(event)
  if event.id == @last_press.pointer_id { play.let_go() }
}

fn cancel(event: PointerEvent) {
  if event.id == @last_press.pointer_id { play.call_off_drag() }
}

// A button that's let go in another window is never reported.
task call_off_drag_on_blur {
  loop {
    await Window.wait_for(["blur"])
    play.call_off_drag()
  }
}

// Each coin bends the bridge under the pointer. So clicks in one place make a streak, which stays
// with the joint or the stack that the first of them hit. Its place is on the page.
data Streak { target: Target, place: Vector }

var streak: Streak? = none

fn click(hit: Target, event: PointerEvent) {
  event.stop_propagation()
  if hit is :piece(_) and @is_drag { return }

  // A click that no pointer made, as a screen reader's can be, has no place.
  if event.click_count == 0 { return act_on(hit) }

  // The rest of a double click stays with its stack, even if that's gone.
  is_repeat = @streak is some(streak) and (can_repeat(streak.target) or event.click_count > 1)
  if not is_repeat {
    @streak = if can_repeat(hit) { Streak { target: hit, place: @released_at } } else { none }
  }

  if @streak is not none { allow_double_press() }
  act_on(@streak?.target else hit)
}

fn can_repeat(target: Target) -> Bool {
  match target {
    :joint(_) => true
    :piece(:stack(joint)) => play.setup.coins.stacks[joint] > 0
    :piece(:gauge(_)) | :strut(_) | :scenery => false
  }
}

fn act_on(target: Target) {
  match target {
    :joint(joint) => play.hang_coin(joint)
    :piece(:stack(joint)) => play.lift_coin(joint)
    :strut(strut) => selection.use_tool(strut)
    :piece(:gauge(_)) | :scenery => {}
  }
}

fn end_streak_if_strayed(event: PointerEvent) {
  if @streak is some(streak) and has_strayed(event, place_on_page(event) - streak.place) {
    @streak = none
  }
}

// The keyboard can change the puzzle under a resting pointer.
task end_streak_with_puzzle {
  restart on play.bridge, play.round.is_cart_sent

  @streak = none
}
