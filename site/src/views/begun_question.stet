import widgets/dialog
import ../rules/treatments { Treatment }

// Asks whether a step was begun, before it's left.
pub view BegunQuestion(step: Treatment, on.answer: Bool, on.close) {
  (name, risk) = if step.is_rinse() {
    (Treatment.cold_water.noun(), "some steps need dry cloth")
  } else {
    (step.noun(), "it can react with what comes next")
  }

  <dialog.Dialog aria-label="Before you leave this step" on.close={on.close()}>
    <div class="stack">
      <h3>"Has any {name} touched the garment in this step?"</h3>
      <p>"Even a drop on the test patch counts, since {risk}."</p>
      <div class="row">
        <button type="button" on.click={on.answer(true)}>"Yes, some has"</button>
        <button type="button" on.click={on.answer(false)}>"No, none"</button>
        <button type="button" class="ghost end" on.click={on.close()}>"Cancel"</button>
      </div>
    </div>
  </dialog.Dialog>
}
