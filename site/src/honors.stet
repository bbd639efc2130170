// The most stars that have been won on each bridge, and its medal, which the browser keeps.
import json { Json }
import storage
import ./rules/bridges { Bridge }
import ./rules/round { Round }
import ./saves

type StarCount = Int where 0 <= it <= 3

pub data Honors { stars: StarCount = 0, has_medal: Bool = false }

fn won_in(ended: Round) -> Honors {
  Honors { stars: ended.stars().size, has_medal: ended.has_medal() }
}

fn best_of(one: Honors, other: Honors) -> Honors {
  Honors { stars: max(one.stars, other.stars), has_medal: one.has_medal or other.has_medal }
}

fn Honors.outdoes(self, best: Honors) -> Bool { best_of(self, best) != best }

// The keys are the bridges' names.
data SavedHonors { best: Map<Text, StarCount> = Map(), medals: Set<Text> = Set() }
SavedHonors is Json

fn SavedHonors.on(self, bridge: Bridge) -> Honors {
  Honors { stars: @best.get(bridge.name) else 0, has_medal: @medals.has(bridge.name) }
}

fn SavedHonors.add(edit self, bridge: Bridge, won: Honors) {
  @best[bridge.name] = best_of(won, @on(bridge)).stars
  if won.has_medal { @medals.add(bridge.name) }
}

live saved = storage.slot("soft-strut-progress", SavedHonors {}, area: :unsent)

// Earlier versions of the page saved here. It's only read, and still counts.
live legacy = storage.slot("soft-strut-progress", SavedHonors {}, area: :local)

fn best_on(bridge: Bridge) -> Honors { best_of(@saved.value.on(bridge), @legacy.value.on(bridge)) }

pub fn record(bridge: Bridge, won: Honors) { @saved.change(all => all.add(bridge, won)) }

// The page then has a notice that says so.
pub fn has_failed_to_save() -> Bool { @saved.has_failed }

pub fn first_uncrossed() -> Bridge {
  Bridge.all.first_where(bridge => best_on(bridge).stars == 0) else :footbridge
}

// The best on the bridge that the last cart was sent over, from before it was sent.
var before_cart = Honors {}

// A round's honors are saved as soon as its cart is sent, since the player may not stay to watch.
pub fn award(ended: Round) {
  bridge = ended.puzzle.survey.bridge
  @before_cart = best_on(bridge)
  record(bridge, won_in(ended))
}

// New stars or a medal would give the ending away, so they don't show while the cart is rolling.
pub fn shown_on(bridge: Bridge, is_cart_rolling: Bool) -> Honors {
  if is_cart_rolling { @before_cart } else { best_on(bridge) }
}

var ended_rounds = saves.ended()

// Looks at the kept rounds again, after another tab has saved or a crash has been recovered from.
pub fn catch_up() { @ended_rounds = saves.ended() }

// A round can be kept without its stars or its medal, as when there was no room for them, or an
// earlier version of the page lost them.
task restore_lost_honors {
  restart on @ended_rounds

  for ended in copy @ended_rounds {
    bridge = ended.deal.bridge
    best = best_on(bridge)

    // Resuming a round means dealing its puzzle, which is slow. So it's skipped if the most that it
    // could have won is already on record.
    at_most = Honors { stars: 3, has_medal: ended.game.round.way == :solo }
    if not at_most.outdoes(best) { continue }

    won = ended.resumed().map(game => won_in(game.round))
    if won is some(honors) and honors.outdoes(best) { record(bridge, honors) }

    // Dealing fifty puzzles at once would hold the page up.
    await sleep(1ms)
  }
}
