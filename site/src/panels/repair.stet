// The list of struts, which shows who's still suspected and where the spares go.
import icons { Icon }
import ../play
import ../words

pub view Repair() {
  live spares = play.round.spares_left()

  <section class="panel" aria-labelledby="repair-title">
    <header>
      <h2 id="repair-title">"Repair"</h2>
      <p class="muted spares">"{@spares.with_noun("spare strut", "spare struts")} left"</p>
    </header>
    <div class="chips" role="group" aria-label="Struts to replace">
      for strut in play.truss.struts_by_name() { <Chip strut={strut}/> }
    </div>
    if play.guidance is some(guidance) { <p class="finding">{finding(guidance.suspects())}</p> }
    <button
      class.primary={play.round.replaced.size >= play.bridge.fewest}
      disabled={play.round.is_cart_sent}
      on.click={play.send_cart()}
    >
      "Send the cart"
      <Icon name={icons.arrow_right}/>
    </button>
  </section>
}

view Chip(strut: Int) {
  live name = play.truss.struts[strut].name
  live standing = play.guidance.map(guidance => guidance.standings[strut])

  <button
    class="plain strut-chip {@standing?.name else ""}"
    class.narrowed={@standing is not none and not play.round.notes.is_empty()}
    aria-label="Replace {@name}"
    aria-description={@standing?.name}
    aria-pressed={play.round.replaced.has(strut)}
    disabled={play.round.is_cart_sent}
    on.click={play.toggle_spare(strut)}
    on.pointerenter={play.light([strut])}
    on.pointerleave={play.light([])}
    on.focus={play.light([strut])}
    on.blur={play.put_out([strut])}
  >
    {@name}
  </button>
}

fn finding(suspects: [Int]) -> Text {
  if play.round.notes.is_empty() {
    return "Readings will cross off the struts that can't be soft."
  }

  names = suspects.map(suspect => play.survey.name_of(suspect)).sorted()
  if names is [only] {
    "Only {only} fits the readings."
  } else {
    "Still possible: {words.shortened(names, 6)}."
  }
}
