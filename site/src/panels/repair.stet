// The list of struts, which shows who's still suspected or penciled, and where the spares go.
import icons { Icon }
import ../play
import ../rules/mark { Mark }
import ../selection { Tool }
import ../words
import ./segments { Segment, Segments }

pub view Repair() {
  live spares = play.round.spares_left()

  <section class="panel" aria-labelledby="repair-title">
    <header>
      <h2 id="repair-title">"Repair"</h2>
      <p class="muted spares">"{@spares.with_noun("spare strut", "spare struts")} left"</p>
    </header>
    if play.round.way == :solo and not play.round.is_cart_sent {
      <p class="muted tools">"Pick a spare or the pencil, and click a strut."</p>
      <Tools/>
    }
    <div
      class="chips"
      role="group"
      aria-label="Struts to {if selection.tool == :spare { "replace" } else { "mark" }}"
    >
      for strut in play.truss.struts_by_name() { <Chip strut={strut}/> }
    </div>
    if play.guidance is some(guidance) { <p class="finding">{finding(guidance.suspects())}</p> }
    <button
      class.primary={play.round.replaced.size >= play.bridge.fewest}
      disabled={play.round.is_cart_sent}
      on.click={play.send_cart()}
    >
      "Send the cart"
      <Icon name={icons.arrow_right}/>
    </button>
  </section>
}

view Tools() {
  <Segments label="What a click on a strut does">
    for tool in Tool.all {
      <Segment
        name="tool"
        label={tool.title}
        is_picked={tool == selection.tool}
        on.pick={selection.pick_tool(tool)}
      />
    }
  </Segments>
}

view Chip(strut: Int) {
  live name = play.truss.struts[strut].name
  live standing = play.guidance.map(guidance => guidance.standings[strut])
  live mark = play.marks.get(strut)
  live is_replaced = play.round.replaced.has(strut)

  <button
    class="plain strut-chip {@standing?.name else ""}"
    class.narrowed={@standing is not none and not play.round.notes.is_empty()}
    class.replaced={@is_replaced}
    aria-label={deed_of(selection.tool, @name)}
    aria-description={
      if @standing is some(found) { found.name } else { solo_description(@mark, @is_replaced) }
    }
    aria-pressed={match selection.tool {
      :spare => @is_replaced
      :suspect | :sound => @mark == selection.tool.mark
      :eraser => none
    }}
    disabled={play.round.is_cart_sent}
    on.click={selection.use_tool(strut)}
    on.pointerenter={selection.light([strut])}
    on.pointerleave={selection.light([])}
    on.focus={selection.light([strut])}
    on.blur={selection.put_out([strut])}
  >
    {@name}
    if @mark is some(made) {
      <span class="scrap marked-{made.name}">{words.sign_of(made)}</span>
    }
  </button>
}

fn deed_of(tool: Tool, strut: Str) -> Text {
  match tool {
    :spare => "Replace {strut}"
    :suspect | :sound => "Mark {strut} {tool.name}"
    :eraser => "Rub out {strut}"
  }
}

fn solo_description(mark: Mark?, is_replaced: Bool) -> Text? {
  var facts = List<Text>()
  if mark is some(made) { facts.push("marked {made.name}") }
  if is_replaced and selection.tool != :spare { facts.push("replaced") }
  if facts.is_empty() { none } else { facts.join(", ") }
}

fn finding(suspects: [Int]) -> Text {
  if play.round.notes.is_empty() {
    return "Readings will cross off the struts that can't be soft."
  }

  names = suspects.map(suspect => play.survey.name_of(suspect)).sorted()
  if names is [only] {
    "Only {only} fits the readings."
  } else {
    "Still possible: {words.shortened(names, 6)}."
  }
}
