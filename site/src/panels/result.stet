// How the round ended.
import browser
import icons { Icon }
import widgets/toasts
import ../play
import ../rules/round { Review, Star, Verdict }
import ../words

pub view Result(verdict: Verdict) {
  <section class="panel result" aria-label="Result">
    if play.is_cart_rolling {
      <p class="waiting">"The cart is on its way…"</p>
    } else {
      <Ending verdict={verdict}/>
    }
  </section>
}

view Ending(verdict: Verdict) {
  live stars = play.round.stars()
  live has_crossed = @stars.has(:crossed)

  <div class="story">
    <h2>
      if @has_crossed { "The cart is safely across" } else { "The bridge gave way" }
    </h2>
    <p class="truth">{truth(verdict)}</p>
    if play.round.review() is some(review) {
      for i, lesson in lessons_of(review) key i { <p class="lesson">{lesson}</p> }
    }
    <div class="row">
      if @has_crossed and play.bridge.next() is some(next) {
        <button class="primary" autofocus on.click={play.go_to(next)}>"Next bridge"</button>
        <button on.click={play.play_again()}>"Play again"</button>
      } else {
        <button class="primary" autofocus on.click={play.play_again()}>"Play again"</button>
      }
      <button class="ghost" on.click={await copy_link()}>
        <Icon name={icons.link}/>"Share this puzzle"
      </button>
    </div>
  </div>
  <div class="honors">
    <ul aria-label="Stars">
      for star in Star.all {
        needs_crossing = star != :crossed and not @has_crossed
        <li class.earned={@stars.has(star)}>
          <Icon name={icons.star}/>
          if not needs_crossing {
            <span class="sr-only">
              if @stars.has(star) { "Earned: " } else { "Missed: " }
            </span>
          }
          <span class="caption">{caption_of(star)}</span>
          if needs_crossing { <p class="reason">"Needs the cart to cross"</p> }
        </li>
      }
    </ul>
    if play.round.way == :solo { <Medal has_crossed={@has_crossed}/> }
  </div>
}

view Medal(has_crossed: Bool) {
  live is_earned = play.round.has_medal()

  <div class="medal" class.won={@is_earned}>
    <Icon name={icons.award}/>
    <strong>
      if @is_earned { "Medal earned" } else { "No medal" }
    </strong>
    <p class="reason">
      if @is_earned {
        "Your spares covered every suspect"
      } else if has_crossed {
        "The readings left the repair in doubt"
      } else {
        "Needs the cart to cross"
      }
    </p>
  </div>
}

fn copy_link() {
  if await Clipboard.write(window.location.href) {
    toasts.show("Link copied. It hides the same faults.", kind: :success)
  } else {
    toasts.show("This browser wouldn't copy the link. It's in the address bar.")
  }
}

fn caption_of(star: Star) -> Text {
  match star {
    :crossed => "Cart across"
    :within_par => "{play.bridge.par} readings or fewer"
    :unaided => "No hints"
  }
}

fn truth(verdict: Verdict) -> Text {
  soft = verdict.soft
  fact = "{words.strut_names(play.truss, soft)} {if soft.size == 1 { "was" } else { "were" }} soft"
  snap = verdict.snap
    else return "{fact}. You took {play.round.notes.size.with_noun("reading", "readings")}."

  snapped = if soft.size == 1 { "it" } else { play.truss.struts[snap.strut].name }
  "{fact}, and {snapped} snapped under the cart."
}

fn lessons_of(review: Review) -> List<Text> {
  var lessons = List<Text>()
  for spare, strut in play.round.replaced {
    index = review.cleared_by[spare] else continue
    lessons.push("Reading {index + 1} had cleared {play.truss.struts[strut].name}.")
  }

  setup = review.next_test else return lessons
  names = review.suspects.map(suspect => play.survey.name_of(suspect)).sorted()
  lessons.push("{names.size} suspects still fitted: {words.in_prose(names, 6)}.")

  (first, second) = (play.truss.joints[setup.gauges.first], play.truss.joints[setup.gauges.second])
  coins = words.coins_on(play.truss, setup.coins, unit: " coins")
  lessons.push(
    "Next, a hint would have hung {coins}, with the gauges on {first.name} and {second.name}."
  )
  lessons
}
