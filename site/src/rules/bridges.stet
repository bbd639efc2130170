// The six bridges, from the easiest to the hardest.
import json { Json }
import ./truss { Truss, joint }

// A bridge hides from `fewest` to `most` soft struts. A careful player needs `par` readings.
pub table Bridge | title: Str   | fewest: Int | most: Int | par: Int {
  footbridge     | "Footbridge" | 1           | 1         | 2
  camelback      | "Camelback"  | 1           | 1         | 2
  cantilever     | "Cantilever" | 1           | 1         | 2
  arch           | "Arch"       | 1           | 1         | 2
  fish_belly     | "Fish belly" | 2           | 2         | 2
  viaduct        | "Viaduct"    | 1           | 2         | 3
}

Bridge is Json

pub fn Bridge.readings_allowed(self) -> Int { @par + 2 }
pub fn Bridge.theories_allowed(self) -> Int { 3 * @most }

// The other claims take their limits from the table, so these hold it to what players are promised.
claim every bridge: Bridge {
  bridge.readings_allowed() == (if bridge == :viaduct { 5 } else { 4 })
}

claim every bridge: Bridge {
  bridge.theories_allowed() == (if bridge is :fish_belly | :viaduct { 6 } else { 3 })
}

claim every bridge: Bridge {
  bridge.par == (if bridge == :viaduct { 3 } else { 2 })
}

claim every bridge: Bridge {
  (bridge.fewest, bridge.most) == match bridge {
    :fish_belly => (2, 2)
    :viaduct => (1, 2)
    else => (1, 1)
  }
}

// Returns none after the last bridge.
pub fn Bridge.next(self) -> Bridge? { Bridge.all.get(Int(self) + 1) }

// Each stiffness is chosen so that one reading seldom settles the matter.
pub fn Bridge.truss(self) -> Truss {
  match self {
    :footbridge => footbridge
    :camelback => camelback
    :cantilever => cantilever
    :arch => arch
    :fish_belly => fish_belly
    :viaduct => viaduct
  }
}

const footbridge = Truss(
  [
    joint("A", 0, 0, :pin), joint("B", 3, 4), joint("C", 6, 0), joint("D", 9, 4),
    joint("E", 12, 0), joint("F", 15, 4), joint("G", 18, 0, :roller),
  ],
  "AC CE EG BD DF AB BC CD DE EF FG",
  stiffness: 5.0,
)

const camelback = Truss(
  [
    joint("A", 0, 0, :pin), joint("B", 4, 3.5), joint("C", 4, 0), joint("D", 8, 5),
    joint("E", 8, 0), joint("F", 12, 5), joint("G", 12, 0), joint("H", 16, 3.5),
    joint("I", 16, 0), joint("J", 20, 0, :roller),
  ],
  "AC CE EG GI IJ AB BD DF FH HJ BC DE FG HI BE DG GH",
  stiffness: 4.0,
)

const cantilever = Truss(
  [
    joint("A", 0, 0, :pin), joint("B", 2, 3), joint("C", 4, 0), joint("D", 6, 4),
    joint("E", 8, 0), joint("F", 12, 5), joint("G", 12, 0, :roller), joint("H", 16, 3.5),
    joint("I", 16, 0), joint("J", 20, 0),
  ],
  "AC CE EG GI IJ AB BC CD DE BD DF EF FG FH FI HI HJ",
  stiffness: 7.0,
)

const arch = Truss(
  [
    joint("A", 0, 0, :roller), joint("B", 0, -5.5, :pin), joint("C", 3, -3.6), joint("D", 5, 0),
    joint("E", 7.5, -2.6), joint("F", 10, 0), joint("G", 12.5, -2.6), joint("H", 15, 0),
    joint("I", 17, -3.6), joint("J", 20, -5.5, :pin), joint("K", 20, 0, :roller),
  ],
  "AD DF FH HK BC CE EG GI IJ AC CD DE EF FG GH HI IK",
  stiffness: 2.5,
)

const fish_belly = Truss(
  [
    joint("A", 0, 0, :pin), joint("B", 2.5, -2.5), joint("C", 5, 0), joint("D", 7.5, -4),
    joint("E", 10, 0), joint("F", 12.5, -4), joint("G", 15, 0), joint("H", 17.5, -2.5),
    joint("I", 20, 0, :roller),
  ],
  "AC CE EG GI BD DF FH AB BC CD DE EF FG GH HI",
  stiffness: 4.0,
)

const viaduct = Truss(
  [
    joint("A", 0, 0, :pin), joint("B", 2, 2.8), joint("C", 4, 0), joint("D", 6, 3.6),
    joint("E", 8, 0), joint("F", 10, 5), joint("G", 12, 0), joint("H", 14, 3.6),
    joint("I", 16, 0), joint("J", 18, 2.8), joint("K", 20, 0, :roller),
    joint("L", 10, -2.5, :roller),
  ],
  "AC CE EG GI IK BD DF FH HJ AB BC CD DE EF FG GH HI IJ JK EL GL",
  stiffness: 1.3,
)
