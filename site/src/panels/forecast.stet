// The forecast's panel. In a guided round it says how good the test that's set up would be, and in
// a solo one it has only the player's theories.
import icons { Icon }
import ../play
import ../rules/forecast
import ../rules/gauges { Reading, are_apart }
import ../rules/round { Guidance }
import ./chart { Chart, Square }

// Sending the cart takes the coins off, and then the last reading stays on show.
live setup = if play.round.is_cart_sent and play.round.notes.last() is some(last) {
  last.setup
} else {
  play.setup
}

// A test that has been read is shown as it was then, so that it's clear whom it crossed off.
live note = play.round.note_of(@setup)

live suspects: List<Int> =
  play.guidance.map(guidance => guidance.suspects_after[@note else play.round.notes.size]) else []

live outcomes = forecast.outcomes(play.survey.value, @suspects, @setup)

// This isn't the note's own reading. The gauges may have been the other way round, or the figures
// may come from two notes.
live measured: Reading? = if @setup.coins.hung() == 0 {
  none
} else {
  play.round.known_reading(@setup)?.minus(play.survey.sound.reading(@setup))
}

live suspect_squares = @outcomes.map(outcome => Square {
  id: outcome.suspect,
  name: play.survey.name_of(outcome.suspect),
  struts: play.survey.suspects[outcome.suspect].struts,
  extra: outcome.extra,
  is_alone: outcome.lookalikes == 1,
  is_cleared: @measured is some(extra) and are_apart(extra, outcome.extra),
})

live theory_squares = List.filled_by(play.round.theories.size, id => {
  theory = play.round.theories[id]
  Square {
    id,
    name: play.truss.name_of(theory.struts),
    struts: theory.struts,
    extra: theory.expected(play.survey.value, @setup).minus(play.survey.sound.reading(@setup)),
    is_cleared: play.misses[id] is not none,
  }
})

pub view Forecast() {
  <section class="panel" aria-labelledby="forecast-title">
    <header>
      <h2 id="forecast-title">"Forecast"</h2>
      if play.guidance is some(guidance) { <Hint is_solved={guidance.suspects().size == 1}/> }
    </header>
    if play.guidance is some(guidance) {
      <p class="muted">
        "Each square is what you'd read if one {kind_of_suspect()} were soft. Squares that overlap can't be told apart."
      </p>
      <Chart
        key={play.bridge}
        title="Each suspect's extra sag"
        squares={@suspect_squares}
        measured={@measured}
      />
      <p class="rating">{rating(guidance)}</p>
    } else {
      <p class="muted">
        "Each theory that you name gets a square, at what you'd read if it were true."
      </p>
      <Chart
        key={play.bridge}
        title="Each theory's extra sag"
        squares={@theory_squares}
        measured={@measured}
      />
    }
  </section>
}

view Hint(is_solved: Bool) {
  <p id="hint-cost" class="muted cost">"A hint costs a star"</p>
  <button
    class="small ghost"
    aria-describedby="hint-cost"
    data-tip="Sets up a good test"
    disabled={play.round.is_cart_sent or play.round.readings_left() == 0 or is_solved}
    on.click={play.take_hint()}
  >
    <Icon name={icons.lightbulb}/>
    "Hint"
  </button>
}

fn kind_of_suspect() -> Str {
  if play.bridge.most == 1 { return "strut" }
  if play.bridge.fewest == 2 { "pair" } else { "strut or pair" }
}

fn rating(guidance: Guidance) -> Text {
  count = @suspects.size
  if @note is some(index) {
    return "This reading left {guidance.suspects_after[index + 1].size} of {count.with_noun("suspect", "suspects")}."
  }

  if @measured is not none {
    return "Both figures are known, so this test can't tell you more."
  }

  worst = forecast.worst_case(@outcomes)
  if count == 1 { return "Only one suspect is left." }
  if @setup.coins.hung() == 0 { return "With no coins on, all {count} suspects look alike." }
  if worst == 1 { return "This test is sure to find the answer." }
  "At worst, this test leaves {worst} of {count} suspects."
}
