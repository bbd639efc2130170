// All that can be known about a bridge before it's tested: how it would answer to coins if it were
// sound, and how it would for each thing that might be wrong with it.
import ./bridges { Bridge }
import ./coins { Coins }
import ./gauges { Gauges, Reading, Response, Setup }
import ./truss { Truss }

// A strut, or a pair of struts, that might be the soft ones.
pub data Suspect { struts: List<Int>, response: Response }

pub type Survey {
  pub readonly bridge: Bridge,
  pub readonly truss: Truss,
  pub readonly sound: Response,
  // The response with just one strut soft, for each strut.
  pub readonly singles: List<Response>,
  pub readonly suspects: List<Suspect>,
  // The tests that the game itself tries. A player can set up these and many more.
  pub readonly trials: List<Setup>,
}
  claim identical(@truss, @bridge.truss())
  claim @sound == Response(@truss, [])
  claim @singles.size == @truss.struts.size
  claim every strut, response in @singles { response == Response(@truss, [strut]) }
  claim every suspect in @suspects { suspect.response == Response(@truss, suspect.struts) }
  claim every suspect in @suspects { can_hide(@bridge, suspect.struts) }
  claim every setup in @trials { is_available(@truss, setup) }

pub fn Survey.new(bridge: Bridge) -> Survey {
  claim result.bridge == bridge

  truss = bridge.truss()
  singles = List.filled_by(truss.struts.size, strut => Response(truss, [strut]))
  suspects =
    suspect_struts(bridge).map(struts => Suspect { struts, response: Response(truss, struts) })
  Survey { bridge, truss, sound: Response(truss, []), singles, suspects, trials: trials_for(truss) }
}

// These are different struts of the bridge, in order, and there are as many as it says that it
// hides.
pub spec fn can_hide(bridge: Bridge, struts: [Int]) -> Bool {
  bridge.fewest <= struts.size <= bridge.most
    and (every strut in struts { 0 <= strut < bridge.truss().struts.size })
    and every later in 0..struts.size {
      every earlier in 0..later { struts[earlier] < struts[later] }
    }
}

fn suspect_struts(bridge: Bridge) -> List<List<Int>> {
  claim every struts in result { can_hide(bridge, struts) }

  count = bridge.truss().struts.size
  var found = List<List<Int>>()
  for first in 0..count {
    if bridge.fewest == 1 { found.push([first]) }
    if bridge.most == 1 { continue }
    for second in first + 1..count { found.push([first, second]) }
  }

  found
}

// The whole purse on any one joint, with the gauges on any two.
fn trials_for(truss: Truss) -> List<Setup> {
  claim every setup in result { is_available(truss, setup) }

  free = truss.free_joints()
  var trials = List<Setup>()
  for loaded in free {
    coins = Coins.all_on(loaded, truss.joints.size)
    for first in free {
      for second in free {
        if first < second {
          trials.push(Setup { coins, gauges: Gauges { first, second } })
        }
      }
    }
  }

  trials
}

// A player can put coins and gauges on any joint but a support. Their own types limit the coins to
// one purse, and keep the gauges apart.
pub spec fn is_available(truss: Truss, setup: Setup) -> Bool {
  setup.coins.stacks.size == truss.joints.size
    and (every joint, stack in setup.coins.stacks { stack == 0 or is_free(truss, joint) })
    and is_free(truss, setup.gauges.first)
    and is_free(truss, setup.gauges.second)
}

// The same, for a test that has come from outside.
pub fn Survey.allows(self, setup: Setup) -> Bool {
  claim result == is_available(@truss, setup)

  free = @truss.free_joints()
  stacks = setup.coins.stacks
  for joint, stack in stacks {
    if stack != 0 and not free.has(joint) { return false }
  }

  stacks.size == @truss.joints.size
    and free.has(setup.gauges.first)
    and free.has(setup.gauges.second)
}

pub spec fn is_free(truss: Truss, joint: Int) -> Bool {
  0 <= joint < truss.joints.size and truss.joints[joint].support == :free
}

// What the gauges would show if this suspect were the true one.
pub fn Survey.expected(self, suspect: Int, setup: Setup) -> Reading {
  @suspects[suspect].response.reading(setup)
}

pub fn Survey.all_suspects(self) -> List<Int> { List.filled_by(@suspects.size, i => i) }

pub fn Survey.name_of(self, suspect: Int) -> Text { @truss.name_of(@suspects[suspect].struts) }
