// What the player has picked or is pointing at: the tool, whose colors show, and what's lit. None
// of it is a move, and none of it is saved.
import ./play
import ./rules/gauges { Gauge }
import ./rules/mark { Mark }
import ./rules/strain
import ./session

// What a click on a strut does.
pub table Tool | title: Str | mark: Mark? {
  spare        | "Replace"  | none
  suspect      | "Suspect"  | :suspect
  sound        | "Sound"    | :sound
  eraser       | "Rub out"  | none
}

data Selection {
  tool: Tool = :spare,
  // The gauge that the struts are colored for, or none for the coins.
  colored_gauge: Gauge? = none,
  // The struts that the pointer or the focus is on, which light up on the bridge and in the
  // forecast.
  lit_struts: List<Int> = [],
}

var selection = Selection {}

// The cart removes or disables what the pointer was on, and that never hears it leave.
task start_afresh {
  restart on session.deal, play.round.is_cart_sent

  @selection = Selection {}
}

live has_pencil = play.round.way == :solo and not play.round.is_cart_sent
pub live tool = if @has_pencil { @selection.tool } else { :spare }

pub fn pick_tool(picked: Tool) { @selection.tool = picked }

// A second click takes a mark off again, as it does a spare.
pub fn use_tool(strut: Int) {
  if @tool == :spare { return play.toggle_spare(strut) }
  play.pencil(strut, if play.marks.get(strut) == @tool.mark { none } else { @tool.mark })
}

pub live colored_gauge = @selection.colored_gauge
pub live strains = strain.strains(play.truss, strain.load_for(play.setup, @colored_gauge).weights())

pub fn color_for(gauge: Gauge?) { @selection.colored_gauge = gauge }

pub live lit_struts = @selection.lit_struts

pub fn light(take struts: List<Int>) { @selection.lit_struts = struts }

// Leaves alone any other struts that have been lit since.
pub fn put_out(struts: [Int]) {
  if @lit_struts == struts { light([]) }
}

pub fn is_lit(struts: [Int]) -> Bool { struts.any(strut => @lit_struts.has(strut)) }
