// The shape of a bridge: straight struts, pinned together at lettered joints. Heights are measured
// up from the deck.
import ./vector { Vector }

// A pin holds its joint still, and a roller lets it slide along the ground.
pub type Support = free | pin | roller

pub data Joint { name: Text, place: Vector, support: Support }

// A strut's ends are positions in its truss's list of joints.
pub data Strut { name: Text, from: Int, to: Int }

pub data Truss {
  joints: List<Joint>,
  struts: List<Strut>,
  // A sound strut of length L stretches by L / stiffness gauge marks when one coin pulls on it.
  stiffness: F64,
}

pub fn joint(name: Str, x: F64, y: F64, support: Support = :free) -> Joint {
  Joint { name, place: Vector { x, y }, support }
}

// Each word of `struts` names the two joints that a strut connects, as in "AB BC AC".
pub fn Truss.new(take joints: List<Joint>, struts: Str, stiffness: F64) -> Truss {
  var connected = List<Strut>()
  for name in struts.words() {
    connected.push(Strut {
      name,
      from: index_of(joints, name[..1]),
      to: index_of(joints, name[1..]),
    })
  }

  Truss { joints, struts: connected, stiffness }
}

fn index_of(joints: [Joint], name: Str) -> Int {
  joints.find_where(joint => joint.name == name) else panic("a strut names an unknown joint")
}

// The joints that can sag, and so are worth a coin or a gauge.
pub fn Truss.free_joints(self) -> List<Int> {
  claim every index: Int {
    result.has(index) == (0 <= index < @joints.size and @joints[index].support == :free)
  }

  var found = List<Int>()
  for index, joint in @joints {
    if joint.support == :free { found.push(index) }
  }

  found
}

// Such as "BC", or "BC+DE".
pub fn Truss.name_of(self, struts: [Int]) -> Text {
  struts.map(strut => @struts[strut].name).sorted().join("+")
}

pub fn Truss.struts_by_name(self) -> List<Int> {
  List.filled_by(@struts.size, i => i).sorted_by(i => @struts[i].name[..])
}

// The vector from a strut's first end to its second.
pub fn Truss.span_of(self, strut: Strut) -> Vector {
  @joints[strut.to].place - @joints[strut.from].place
}

// The joints that the road rests on, from left to right.
pub fn Truss.deck(self) -> List<Int> {
  var found = List<Int>()
  for index, joint in @joints {
    if joint.place.y == 0.0 { found.push(index) }
  }

  found.sorted_by(index => @joints[index].place.x)
}

// The distance from one bank to the other.
pub fn Truss.length(self) -> F64 { @joints.map(joint => joint.place.x).max() else 0.0 }

// The center of the smallest box that holds the truss.
pub fn Truss.middle(self) -> Vector {
  heights = @joints.map(joint => joint.place.y)
  Vector { x: @length(), y: (heights.min() else 0.0) + (heights.max() else 0.0) } / 2.0
}
