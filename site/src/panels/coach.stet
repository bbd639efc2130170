// One line above the picture that says what's going on, and what to do next.
import ../play
import ../rules/bridges { Bridge }
import ../rules/gauges { Gauge }
import ../rules/round { Verdict }
import ../selection { Tool }
import ../words

pub view Coach() {
  live advice = advice_now()

  <p class="coach" role="status">
    <strong>{@advice.0}</strong> " {pencil_advice(selection.tool) else @advice.1}"
  </p>
}

// The tools may be out of sight, so this says when a click won't replace a strut.
table pencil_advice(tool: Tool) -> Str? {
  :spare   => none
  :suspect => "The pencil is out: click a strut to mark it suspect."
  :sound   => "The pencil is out: click a strut to mark it sound."
  :eraser  => "The pencil is out: click a strut to rub its mark out."
}

fn advice_now() -> (Text, Text) {
  if play.verdict is some(verdict) { return ending(verdict) }
  suspects = play.guidance?.suspects() else return solo_advice()
  if suspects is [only] { return repair_advice(only) }
  if play.round.readings_left() == 0 {
    return ("No readings are left.", "Click the struts that you suspect most, and send the cart.")
  }

  if play.round.notes.is_empty() { return opening() }
  left = "{suspects.size} suspects are left."
  (
    left,
    "Drag the coins and gauges to load one while sparing another, or to pull their squares apart.",
  )
}

fn opening() -> (Text, Text) {
  if play.setup.coins.hung() == 0 {
    return (
      faults_in(play.bridge),
      "{character_of(play.bridge)} Click a dark joint to hang a coin from it.",
    )
  }

  (
    "Plan your test.",
    match play.round.way {
      :guided => "Add coins, and drag them and the gauges until the forecast's squares spread out. Then read the gauges."
      :solo => "Compare the coins' colors with each gauge's, to see what a soft strut would do. Then read the gauges."
    },
  )
}

// It repeats the last reading, since a phone has the dials out of sight, and makes nothing of it.
fn solo_advice() -> (Text, Text) {
  last = play.round.notes.last() else return opening()
  figures = Gauge.all.map(gauge => words.figure_of(play.survey.value, last, gauge))
  (
    "Reading {play.round.notes.size}: {figures.join(", ")}.",
    if play.round.readings_left() == 0 {
      "That was the last. Replace what you suspect, and send the cart."
    } else {
      "Which struts could do that? Test again, or make your repair."
    },
  )
}

fn repair_advice(suspect: Int) -> (Text, Text) {
  soft = play.survey.suspects[suspect].struts
  if soft.all(strut => play.round.replaced.has(strut)) {
    return ("The repair is ready.", "Send the cart.")
  }

  found = "It must be {words.strut_names(play.truss, soft)}."
  (
    found,
    if soft.size == 1 {
      "Click that strut to replace it."
    } else {
      "Click both struts to replace them."
    },
  )
}

fn ending(verdict: Verdict) -> (Text, Text) {
  if play.is_cart_rolling {
    return ("Here comes the cart.", "It's heavier than all of your coins.")
  }

  if verdict.snap is none {
    ("It held.", "The bridge is sound again.")
  } else {
    ("It didn't hold.", "What you missed is lit up in yellow.")
  }
}

fn faults_in(bridge: Bridge) -> Str {
  if bridge.most == 1 { return "One strut is soft." }
  if bridge.fewest == 2 { "Two struts are soft." } else { "One or two struts are soft." }
}

table character_of(bridge: Bridge) -> Str {
  :footbridge => "Find it before the cart crosses."
  :camelback  => "The outer posts are spared unless you load their feet."
  :cantilever => "A weight on the arm lifts the span behind it."
  :arch       => "This arch pushes against both banks."
  :fish_belly => "Each suspect is now a pair."
  :viaduct    => "Each span feels the other's load."
}
