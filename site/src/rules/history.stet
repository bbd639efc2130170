// What Undo remembers of a move.
import ./gauges { Gauge, Setup }
import ./grip { Piece }
import ./mark { Mark }

// Where every coin, gauge, spare and mark is.
pub data Layout { setup: Setup, replaced: List<Int>, marks: Map<Int, Mark> }

pub type Move =
  | hang(joint: Int)
  | lift(joint: Int)
  | lift_all
  | place(Gauge, joint: Int)
  | drag(Piece)
  | set_up_again(note: Int)
  | hint
  | spare(strut: Int)
  | pencil(strut: Int, Mark?)

pub data Step { move: Move, before: Layout }
