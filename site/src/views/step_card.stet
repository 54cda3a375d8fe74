// One step: what to do, and the questions about how it went.
import icons { Icon }
import ../rules/history { History, Outcome, Trace }
import ../rules/questions { Answers, asked_parts, asks_about_patch, asks_about_rinse }
import ../rules/treatments { Treatment }
import ../words/steps
import ./chips { Check, Chips, Radio }
import ./timer { Timer }

// `buttons` draws what goes beside Continue, given the answer so far about the test patch.
pub view StepCard(history: History, step: Treatment, on.answer: Outcome, buttons: view(Bool?)) {
  var answers = Answers {}
  live outcome = @answers.outcome(history, step)

  <form class="sheet stack" on.submit={if @outcome is some(outcome) { on.answer(outcome) }}>
    <hgroup>
      <p class="eyebrow">
        if history.is_stopped { "Before you stop" } else { "Step {history.log.size + 1}" }
      </p>
      <h2 id="heading" tabindex="-1">{steps.headline(history, step)}</h2>
      <p>{steps.reason(step)}</p>
    </hgroup>
    if steps.caution(step, history.is_on_cloth(:chlorine_bleach)) is some(caution) {
      <p class="alert warning">{caution}</p>
    }
    if asks_about_patch(history, step) {
      <PatchTest step={step} has_changed={edit @answers.has_patch_changed}/>
    }
    if @answers.has_patch_changed == true {
      <p class="alert danger" role="alert">
        "Then keep it off the stain. It won’t be suggested again."
      </p>
    } else {
      <section>
        <h3><Icon name={icons.hand}/>"What to do"</h3>
        <ol class="directions">
          for line in steps.directions(history, step) { <li>{line}</li> }
        </ol>
        if steps.minutes(step) > 0 { <Timer minutes={steps.minutes(step)}/> }
        if asks_about_rinse(history, step) {
          <div>
            <Check
              is_on={@answers.is_rinsed_clear}
              on.pick={@answers.is_rinsed_clear = not @answers.is_rinsed_clear}
            >
              "No suds, powder or smell are left"
            </Check>
          </div>
        }
      </section>
      if not asked_parts(history, step).is_empty() {
        <WhatRemains history={history} step={step} answers={edit @answers}/>
      }
    }
    <small class="muted" class.answered={@outcome is not none}>
      "Answer everything above to continue."
    </small>
    <div class="row buttons">
      buttons(@answers.has_patch_changed)
      <button class="primary end" disabled={@outcome is none}>
        "Continue"<Icon name={icons.arrow_right}/>
      </button>
    </div>
  </form>
}

view PatchTest(step: Treatment, edit has_changed: Bool?) {
  <section>
    <h3><Icon name={icons.pipette}/>"Test a hidden patch first"</h3>
    if steps.preparation(step) is some(preparation) { <p>{preparation}</p> }
    <p>{steps.patch_test(step)}</p>
    <Chips legend="Did the patch fade, run, pucker or feel different?">
      <Radio group="patch" is_on={@has_changed == false} on.pick={@has_changed = false}>
        "No, it’s the same"
      </Radio>
      <Radio group="patch" is_on={@has_changed == true} on.pick={@has_changed = true}>
        "Yes, it changed"
      </Radio>
    </Chips>
  </section>
}

view WhatRemains(history: History, step: Treatment, edit answers: Answers) {
  <section class="remains">
    <h3><Icon name={icons.search}/>"What remains?"</h3>
    for part in asked_parts(history, step) {
      <Chips legend={part.label} hint={part.sign}>
        for trace in Trace.all if step != :air_dry or trace != :fainter {
          label = if step == :air_dry and trace == :same { "Still there" } else { trace.label }
          <Radio
            group="trace-{part.name}"
            aria-label="{part.label}: {label}"
            is_on={@answers.trace(history, step, part) == trace}
            on.pick={@answers.traces[part] = trace}
          >
            {label}
          </Radio>
        }
      </Chips>
    }
  </section>
}
