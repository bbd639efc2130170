// The most stars that have been earned on each bridge, which the browser keeps.
import json { Json }
import storage
import ./rules/bridges { Bridge }

type StarCount = Int where 0 <= it <= 3

// The keys are the bridges' names.
data Progress { best: Map<Text, StarCount> = Map() }
Progress is Json

live saved = storage.slot("soft-strut-progress", Progress {})

pub fn stars_on(bridge: Bridge) -> Int { @saved.value.best.get(bridge.name) else 0 }

pub fn first_uncrossed() -> Bridge {
  Bridge.all.first_where(bridge => stars_on(bridge) == 0) else :footbridge
}

pub fn record(bridge: Bridge, stars: StarCount) {
  @saved.change(progress => {
    progress.best[bridge.name] = max(stars, progress.best.get(bridge.name) else 0)
  })
}
