// Follows the pointer while it drags a piece, and snaps the piece to the nearest joint.
import ../play
import ../rules/grip { Piece }
import ../rules/vector { Vector }
import ./stage

var pointer_id = 0
var pressed_at = Vector {}

// A press stops being a click once it takes its piece to another joint, or is called off.
pub var is_click = true

// Whether a pointer that has moved by this many pixels has left its place. No hand is quite still.
pub fn has_strayed(event: PointerEvent, moved: Vector) -> Bool {
  moved.length() > if event.touch { 12.0 } else { 8.0 }
}

pub fn press(piece: Piece, event: PointerEvent) {
  if event.button != 0 or play.grip is not none { return }
  @pointer_id = event.id
  @pressed_at = Vector { x: event.client_x, y: event.client_y }
  @is_click = true
  play.pick_up(piece)
}

// The event has to be the picture's own, since its size gives the scale.
pub fn follow(event: PointerEvent) {
  grip = play.grip else return
  if event.id != @pointer_id { return }

  moved = Vector { x: event.client_x, y: event.client_y } - @pressed_at
  if @is_click and not has_strayed(event, moved) { return }

  scale = stage.width / event.width
  places = stage.rest_places(play.truss)
  pointer = Vector { x: event.x, y: event.y } * scale
  carried = places[grip.home()] + moved * scale

  // A piece is held some way from its joint. Some people aim the pointer, and some aim the piece.
  nearest = play.truss.free_joints().min_by(joint => {
    min((places[joint] - pointer).length(), (places[joint] - carried).length())
  }) else return

  if nearest != grip.home() { @is_click = false }
  play.drag_to(nearest)
}

pub fn release(event: PointerEvent) {
  if event.id == @pointer_id { play.let_go() }
}

pub fn cancel(event: PointerEvent) {
  if event.id == @pointer_id { call_off() }
}

pub fn call_off() {
  if play.grip is none { return }
  @is_click = false
  play.put_back()
}

// Undo ends a drag, and letting go afterward mustn't lift a coin.
pub fn undo() {
  if play.grip is not none { @is_click = false }
  play.undo()
}

// A button that's let go in another window is never reported.
task put_back_on_leaving {
  loop {
    await Window.wait_for(["blur"])
    call_off()
  }
}
