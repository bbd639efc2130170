// The Undo button, and what a screen reader hears of it.
import ../play
import ../rules/history { Step }

pub view Undo() {
  <button class="small" disabled={not play.can_undo} on.click={play.undo()}>"Undo"</button>
  <p class="sr-only undone" aria-live="polite">
    if play.undone is some(step) {
      // The key has the same words read out again, when two moves in a row were alike.
      <span key={play.undo_count}>"Took back {description_of(step)}."</span>
    }
  </p>
}

fn description_of(step: Step) -> Text {
  (joints, struts) = (play.truss.joints, play.truss.struts)
  match step.move {
    :hang(joint) => "hanging a coin from {joints[joint].name}"
    :lift(joint) => "lifting a coin from {joints[joint].name}"
    :lift_all => "lifting all the coins"
    :place(gauge, joint) => "moving gauge {gauge.number} to {joints[joint].name}"
    :drag(:stack(joint)) => "dragging the stack from {joints[joint].name}"
    :drag(:gauge(gauge)) =>
      "dragging gauge {gauge.number} from {joints[step.before.setup.gauges.joint_of(gauge)].name}"
    :set_up_again(note) => "setting up reading {note + 1} again"
    :hint => "setting up the hint's test. The hint still costs a star"
    :spare(strut) => spare_move(strut, step.before.replaced)
    :pencil(strut, some(mark)) => "marking {struts[strut].name} {mark.name}"
    :pencil(strut, none) => "rubbing out the mark on {struts[strut].name}"
  }
}

fn spare_move(strut: Int, replaced_before: [Int]) -> Text {
  name = play.truss.struts[strut].name
  if replaced_before.has(strut) { return "taking the spare out of {name}" }
  if play.bridge.most == 1 and replaced_before is [fitted] {
    "moving the spare from {play.truss.struts[fitted].name} to {name}"
  } else {
    "replacing {name}"
  }
}
