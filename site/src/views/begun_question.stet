import widgets/dialog
import ../rules/treatments { Treatment }

data Wording { question: Text, why: Text, yes: Text = "Yes, some has", no: Text = "No, none" }

fn wording(step: Treatment) -> Wording {
  if step.is_hot {
    return Wording {
      question: "Have you used the {step.noun()} on the garment in this step?",
      why: "Even a few seconds count, since a cleaner needs to know about any heat.",
      yes: "Yes, I used it",
      no: "No, I didn’t",
    }
  }

  (name, risk) = if step.is_rinse() {
    (Treatment.cold_water.noun(), "some steps need dry cloth")
  } else {
    (step.noun(), "it can react with what comes next")
  }

  Wording {
    question: "Has any {name} touched the garment in this step?",
    why: "Even a drop on the test patch counts, since {risk}.",
  }
}

// Asks whether a step was begun, before it's left.
pub view BegunQuestion(step: Treatment, on.answer: Bool, on.close) {
  words = wording(step)

  <dialog.Dialog aria-label="Before you leave this step" on.close={on.close()}>
    <div class="stack">
      <h3>{words.question}</h3>
      <p>{words.why}</p>
      <div class="row">
        <button type="button" on.click={on.answer(true)}>{words.yes}</button>
        <button type="button" on.click={on.answer(false)}>{words.no}</button>
        <button type="button" class="ghost end" on.click={on.close()}>"Cancel"</button>
      </div>
    </div>
  </dialog.Dialog>
}
