// Asking whether a step was begun, before it's left by a button or by finishing a fix.
import widgets/dialog
import ../desk
import ../rules/history { History }
import ../rules/leaving { asks_if_begun }
import ../rules/planner { next_step }
import ../rules/treatments { Treatment }

data Wording { question: Text, why: Text, yes: Text = "Yes, some has", no: Text = "No, none" }

fn wording(step: Treatment) -> Wording {
  if step.is_hot {
    return Wording {
      question: "Have you used the {step.noun()} on the garment in this step?",
      why: "Even a few seconds count, since a cleaner needs to know about any heat.",
      yes: "Yes, I used it",
      no: "No, I didn’t",
    }
  }

  (name, risk) = if step.is_rinse() {
    (Treatment.cold_water.noun(), "some steps need dry cloth")
  } else {
    (step.noun(), "it can react with what comes next")
  }

  Wording {
    question: "Has any {name} touched the garment in this step?",
    why: "Even a drop on the test patch counts, since {risk}.",
  }
}

// Holds an exit back while the question is open. A "Yes" is recorded first, and then `on.leave`
// takes the exit. If another tab had moved on, so that it couldn't be, `on.stale` is called
// instead. `is_settled` means that the person has been asked already, and nothing has happened
// since.
pub helper begun_check<Exit: Copy + Owned>(
  history: History,
  is_settled: Bool = false,
  on.leave: Exit,
  on.stale: Exit,
) {
  var waiting: Exit? = none
  live step = next_step(history)

  live has_to_ask = not is_settled
    and @step is some(step)
    and asks_if_begun(history, step, desk.progress_with(step).answers)

  // The question closes if another tab answers about the patch meanwhile.
  pub live asks_about: Treatment? = if @waiting is not none and @has_to_ask { @step } else { none }

  pub fn leave_by(exit: Exit) {
    if @has_to_ask { @waiting = exit } else { on.leave(exit) }
  }

  pub fn answer(says_begun: Bool) {
    exit = @waiting.take() else return
    if says_begun and not desk.leave_step(says_begun: true) { return on.stale(exit) }
    on.leave(exit)
  }

  pub fn cancel() { @waiting = none }
}

pub view BegunQuestion<Exit: Copy + Owned>(check: begun_check<Exit>) {
  words = wording(check.asks_about else return)

  <dialog.Dialog aria-label="Before you leave this step" on.close={check.cancel()}>
    <div class="stack">
      <h3>{words.question}</h3>
      <p>{words.why}</p>
      <div class="row">
        <button type="button" on.click={check.answer(true)}>{words.yes}</button>
        <button type="button" on.click={check.answer(false)}>{words.no}</button>
        <button type="button" class="ghost end" on.click={check.cancel()}>"Cancel"</button>
      </div>
    </div>
  </dialog.Dialog>
}
