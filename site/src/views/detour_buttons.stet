// The buttons that leave a step without finishing it.
import widgets/dialog
import ../desk
import ../rules/detours { counts_once_begun, last_answered }
import ../rules/history { Entry, History, Outcome }
import ../rules/planner { next_step }
import ../rules/questions { Answers }
import ../rules/treatments { Treatment, supplies }

pub table Detour | label: Str {
  skip           | "Skip this one"
  stop           | "Stop here"
  resume         | "Keep trying"
  correct        | "Fix last answers"
  reopen         | "Edit details"
}

fn is_offered(detour: Detour, history: History) -> Bool {
  match detour {
    :skip => next_step(history) is some(step) and supplies.has(step)
    :stop => next_step(history) is not none and not history.is_stopped
    :resume => history.is_stopped
    :correct => last_answered(history) is not none
    :reopen => true
  }
}

// The step's product or water may be on the cloth already. An answer about the patch shows that it
// is, and without one the person is asked.
pub view DetourButtons(history: History, answers: Answers = Answers {}, on.turn: Detour) {
  var waiting: Detour? = none
  live step = next_step(history)

  fn choose(detour: Detour) {
    if answers.has_patch_changed == true { return leave(detour, :patch_changed) }

    // The ending comes next, so this is the last chance to hear of the mark.
    if detour == :stop and answers.other_mark is some(:yes | :unsure) {
      return leave(detour, :abandoned)
    }

    if not (@step is some(step) and counts_once_begun(history, step)) { return leave(detour, none) }
    if answers.has_patch_changed is none { @waiting = detour } else { leave(detour, :abandoned) }
  }

  fn leave(detour: Detour, so_far: Outcome?) {
    @waiting = none
    if @step is some(step) and so_far is some(outcome) {
      entry = Entry { treatment: step, outcome, other_mark: answers.other_mark }

      // A canceled edit brings the patch's answer back, and that still shows that the step was
      // begun.
      if detour == :reopen and answers.has_patch_changed is not none {
        return desk.reopen(half_done: entry)
      }

      desk.record(entry)
    }

    on.turn(detour)
  }

  <div class="row" style.--gap="0">
    for detour in Detour.all if is_offered(detour, history) {
      <button type="button" class="ghost small" on.click={choose(detour)}>{detour.label}</button>
    }
  </div>

  // Another tab may have answered about the patch meanwhile.
  if @waiting is some(detour) and @step is some(step) and answers.has_patch_changed is none {
    (name, risk) = if step.is_rinse() {
      (Treatment.cold_water.noun(), "some steps need dry cloth")
    } else {
      (step.noun(), "it can react with what comes next")
    }

    <dialog.Dialog aria-label="Before you leave this step" on.close={@waiting = none}>
      <div class="stack">
        <h3>"Has any {name} touched the garment in this step?"</h3>
        <p>"Even a drop on the test patch counts, since {risk}."</p>
        <div class="row">
          <button type="button" on.click={leave(detour, :abandoned)}>"Yes, some has"</button>
          <button type="button" on.click={leave(detour, none)}>"No, none"</button>
          <button type="button" class="ghost end" on.click={@waiting = none}>"Cancel"</button>
        </div>
      </div>
    </dialog.Dialog>
  }
}
