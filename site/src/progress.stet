// The most stars that have been earned on each bridge, and its medal, which the browser keeps.
import json { Json }
import storage
import ./rules/bridges { Bridge }

type StarCount = Int where 0 <= it <= 3

// The keys are the bridges' names.
data Progress { best: Map<Text, StarCount> = Map(), medals: Set<Text> = Set() }
Progress is Json

live saved = storage.slot("soft-strut-progress", Progress {}, area: :unsent)

// Earlier versions of the page saved here. It's only read, and still counts.
live legacy = storage.slot("soft-strut-progress", Progress {}, area: :local)

fn stars_on(bridge: Bridge) -> Int {
  max(@saved.value.best.get(bridge.name) else 0, @legacy.value.best.get(bridge.name) else 0)
}

pub data Honors { stars: Int = 0, has_medal: Bool = false }

pub fn honors_on(bridge: Bridge) -> Honors {
  has_medal = @saved.value.medals.has(bridge.name) or @legacy.value.medals.has(bridge.name)
  Honors { stars: stars_on(bridge), has_medal }
}

// The page then has a notice that says so.
pub fn has_failed_to_save() -> Bool { @saved.has_failed }

pub fn first_uncrossed() -> Bridge {
  Bridge.all.first_where(bridge => stars_on(bridge) == 0) else :footbridge
}

pub fn record(bridge: Bridge, stars: StarCount, has_medal: Bool) {
  @saved.change(progress => {
    progress.best[bridge.name] = max(stars, progress.best.get(bridge.name) else 0)
    if has_medal { progress.medals.add(bridge.name) }
  })
}
