// A solo player's theories, and the form that names another.
import widgets/toasts
import ../play
import ../rules/theory { Theory }

pub view Theories() {
  live left = play.round.theories_left()

  <section class="panel" aria-labelledby="theories-title">
    <header>
      <h2 id="theories-title">"Theories"</h2>
      <p class="muted left">"{@left.with_noun("theory", "theories")} left"</p>
    </header>
    <ul aria-live="polite" aria-labelledby="theories-title">
      for i, theory in play.round.theories key i {
        miss = play.misses[i]
        <li class="theory" class.missed={miss is not none} aria-atomic="true">
          <strong>{play.truss.name_of(theory.struts)}</strong>
          if miss is some(index) { " misses reading {index + 1}" } else { " fits" }
        </li>
      }
    </ul>
    if not play.round.is_cart_sent { <Naming key={play.bridge}/> }
  </section>
}

view Naming() {
  var first: Int? = none
  var second: Int? = none

  fn name_it() {
    one = @first else return toasts.show("Choose the theory's strut first.")
    play.name_theory(Theory(one, @second else one))
    (@first, @second) = (none, none)
  }

  <form on.submit={name_it()}>
    <StrutChoice strut={edit @first} blank="Strut" aria-label="Theory's strut"/>
    if play.bridge.most == 2 {
      <StrutChoice strut={edit @second} blank="alone" prefix="+ " aria-label="Second strut"/>
    }
    <button aria-describedby="theory-terms">"Name theory"</button>
  </form>
  <p id="theory-terms" class="muted">"A theory costs no reading, but can't be taken back."</p>
}

view StrutChoice(edit strut: Int?, blank: Str, prefix: Str = "", ...select) {
  <select value={edit @strut} ...>
    <option value="">{blank}</option>
    for choice in play.truss.struts_by_name() {
      <option value={choice}>"{prefix}{play.truss.struts[choice].name}"</option>
    }
  </select>
}
