// What the two gauges show. From here on everything is in whole numbers, so the same coins always
// give exactly the same reading, however they came to be there.
import json { Json }
import ./coins { Coins }
import ./framework { Framework }
import ./truss { Truss }

pub table Gauge | number: Int {
  first         | 1
  second        | 2
}

// A gauge is good to one mark, so it takes two to be sure of a difference.
pub const readable_marks = 2

// Sags are added up in millionths of a mark, and only the total is rounded.
const parts_per_mark = 1_000_000

// The joints that the two gauges touch.
pub data Gauges { first: Int, second: Int } where first != second
Gauges is Json

pub fn Gauges.joint_of(self, gauge: Gauge) -> Int {
  if gauge == :first { @first } else { @second }
}

// If the other gauge is on that joint, the two change places.
pub fn Gauges.moved(self, gauge: Gauge, joint: Int) -> Gauges {
  claim result.joint_of(gauge) == joint
  claim every other: Gauge {
    other == gauge
      or result.joint_of(other) == @joint_of(if @joint_of(other) == joint { gauge } else { other })
  }

  match gauge {
    :first => Gauges { first: joint, second: if joint == @second { @first } else { @second } }
    :second => Gauges { first: if joint == @first { @second } else { @first }, second: joint }
  }
}

// One test of a bridge.
pub data Setup { coins: Coins, gauges: Gauges }
Setup is Json

// The same coins are on each joint, and the same two joints are watched, by whichever gauges.
pub spec fn repeats(a: Setup, b: Setup) -> Bool {
  (ours, theirs) = (a.gauges, b.gauges)
  a.coins.stacks == b.coins.stacks
    and (ours.first == theirs.first or ours.first == theirs.second)
    and (ours.second == theirs.first or ours.second == theirs.second)
}

// Changing the two gauges over doesn't make another test.
pub fn Setup.is_same_test(self, other: Setup) -> Bool {
  claim result == repeats(self, other)

  swapped = other.gauges.moved(:first, other.gauges.second)
  @coins == other.coins and (@gauges == other.gauges or @gauges == swapped)
}

// Reading `earlier` gave the figure that this gauge would show in `later`.
pub spec fn gives_figure(earlier: Setup, later: Setup, gauge: Gauge) -> Bool {
  joint = if gauge == :first { later.gauges.first } else { later.gauges.second }
  earlier.coins.stacks == later.coins.stacks
    and (earlier.gauges.first == joint or earlier.gauges.second == joint)
}

// Whether this test has the same coins on, and a gauge on that joint.
pub fn Setup.measures(self, coins: Coins, joint: Int) -> Bool {
  @coins == coins and (@gauges.first == joint or @gauges.second == joint)
}

// Whether the tests that were tried have given both of this one's figures between them.
pub fn Setup.is_covered_by(self, tried: [Setup]) -> Bool {
  claim result == every gauge: Gauge {
    any other in tried { gives_figure(other, self, gauge) }
  }

  tried.any(other => other.measures(@coins, @gauges.first))
    and tried.any(other => other.measures(@coins, @gauges.second))
}

// How far down each gauge's joint has moved, in marks.
pub data Reading { first: Int, second: Int }

pub fn Reading.on(self, gauge: Gauge) -> Int {
  if gauge == :first { @first } else { @second }
}

pub fn Reading.minus(self, other: Reading) -> Reading {
  claim other.first + result.first == @first and other.second + result.second == @second

  Reading { first: @first - other.first, second: @second - other.second }
}

// Whether a person could tell the two apart, on either gauge.
pub fn are_apart(a: Reading, b: Reading) -> Bool {
  claim result == not (-1 <= a.first - b.first <= 1 and -1 <= a.second - b.second <= 1)

  (a.first - b.first).abs() >= readable_marks or (a.second - b.second).abs() >= readable_marks
}

// How one bridge answers to coins. Row j has how far joint j sags for one coin on each joint. A
// framework is linear, so the sag under many coins is the sum of their sags.
pub type Response { rows: List<List<Int>> }

// Solves the framework for a coin on each joint in turn.
pub fn Response.new(truss: Truss, soft: [Int]) -> Response {
  framework = Framework(truss, soft)
  count = truss.joints.size
  var rows = List.filled(count, List<Int>())
  for loaded in 0..count {
    one_coin = List.filled_by(count, joint => if joint == loaded { 1.0 } else { 0.0 })
    for joint, movement in framework.movements(one_coin) { rows[joint].push(in_parts(-movement.y)) }
  }

  Response { rows }
}

fn in_parts(marks: F64) -> Int {
  (marks * F64(parts_per_mark)).round().to_int() else panic("a sag isn't a number")
}

pub fn Response.reading(self, setup: Setup) -> Reading {
  // With the coins off, any bridge is exactly where it began.
  claim if (every stack in setup.coins.stacks { stack == 0 }) {
    result == Reading { first: 0, second: 0 }
  }

  claim is_nearest_mark(result.first, self, setup.coins.stacks, setup.gauges.first)
  claim is_nearest_mark(result.second, self, setup.coins.stacks, setup.gauges.second)

  Reading {
    first: @sag(setup.coins, setup.gauges.first),
    second: @sag(setup.coins, setup.gauges.second),
  }
}

// Every coin adds its share of the sag, and the total is within half a mark of what's shown.
spec fn is_nearest_mark(marks: Int, response: Response, stacks: [Int], joint: Int) -> Bool {
  total = range_list(0, stacks.size).sum(loaded => stacks[loaded] * response.rows[joint][loaded])
  -500_000 <= total - marks * 1_000_000 < 500_000
}

fn Response.sag(self, coins: Coins, joint: Int) -> Int {
  var parts = 0
  for loaded, stack in coins.stacks { parts += stack * @rows[joint][loaded] }
  (parts + parts_per_mark / 2).floor_div(parts_per_mark)
}
