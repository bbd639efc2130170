// Follows the pointer while it drags a piece, and snaps the piece to the nearest joint.
import ../play
import ../rules/grip { Piece }
import ../rules/vector { Vector }
import ./stage

var pointer_id = 0
var pressed_at = Vector {}

// Whether the latest press took its piece to another joint, in which case it isn't a click.
pub var has_traveled = false

pub fn press(piece: Piece, event: PointerEvent) {
  if event.button != 0 or play.grip is not none { return }
  @pointer_id = event.id
  @pressed_at = Vector { x: event.client_x, y: event.client_y }
  @has_traveled = false
  play.pick_up(piece)
}

// The event has to be the picture's own, since its size gives the scale.
pub fn follow(event: PointerEvent) {
  grip = play.grip else return
  if event.id != @pointer_id { return }

  scale = stage.width / event.width
  places = stage.rest_places(play.truss)
  pointer = Vector { x: event.x, y: event.y } * scale
  carried =
    places[grip.home()] + (Vector { x: event.client_x, y: event.client_y } - @pressed_at) * scale

  // A piece is held some way from its joint. Some people aim the pointer, and some aim the piece.
  nearest = play.truss.free_joints().min_by(joint => {
    min((places[joint] - pointer).length(), (places[joint] - carried).length())
  }) else return

  if nearest != grip.home() { @has_traveled = true }
  play.drag_to(nearest)
}

pub fn release(event: PointerEvent) {
  if event.id == @pointer_id { play.let_go() }
}

pub fn cancel(event: PointerEvent) {
  if event.id == @pointer_id { play.put_back() }
}

// A button that's let go in another window is never reported.
task put_back_on_leaving {
  loop {
    await Window.wait_for(["blur"])
    play.put_back()
  }
}
