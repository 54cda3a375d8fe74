// One step: what to do, and the questions about how it went.
import icons { Icon }
import ../desk { Progress }
import ../rules/history { Entry, History, OtherMark, Trace }
import ../rules/questions { Answers, asked_parts, asks_about_patch, asks_about_rinse }
import ../rules/stains { Part }
import ../rules/treatments { Treatment }
import ../words/held_back { why_named }
import ../words/steps
import ./bleach_warning { BleachWarning }
import ./chips { Check, Chips, Radio }
import ./timer { Timer }

// `children` go beside Continue.
pub view StepCard(history: History, step: Treatment, on.answer: Entry, children: view()) {
  live progress = desk.progress_with(step)
  live answers = @progress.answers
  live entry = @answers.entry(history, step)

  fn keep(given: Answers) { desk.set_progress(Progress { ..@progress, answers: given }) }

  <form class="sheet stack" on.submit={if @entry is some(entry) { on.answer(entry) }}>
    <hgroup>
      <p class="eyebrow">
        if history.is_stopped { "Before you stop" } else { "Step {history.log.size + 1}" }
      </p>
      <h2 id="heading" tabindex="-1">{steps.headline(history, step)}</h2>
      <p>{steps.reason(step)}</p>
    </hgroup>
    <BleachWarning history={history}/>
    if steps.caution(step) is some(caution) {
      <p class="alert warning">{caution}</p>
    }
    if asks_about_patch(history, step) {
      <section>
        <h3><Icon name={icons.pipette}/>"Test a hidden patch first"</h3>
        if steps.preparation(step) is some(preparation) { <p>{preparation}</p> }
        <p>{steps.patch_test(step)}</p>
        <PatchQuestion answers={@answers} on.pick={keep(value)}/>
      </section>
    }
    if @answers.has_patch_changed == true {
      <p class="alert danger" role="alert">
        "Then keep it off the stain. It won’t be suggested again."
      </p>
    } else {
      <section>
        <h3><Icon name={icons.hand}/>"What to do"</h3>
        <ol class="directions">
          for line in steps.directions(history, step) { <li>{line}</li> }
        </ol>
        if steps.minutes(step) > 0 {
          <Timer
            minutes={steps.minutes(step)}
            ends_at={@progress.timer_ends_at}
            on.set={desk.set_progress(Progress { ..@progress, timer_ends_at: value })}
          />
        }
        if asks_about_rinse(history, step) {
          <RinseQuestion answers={@answers} on.pick={keep(value)}/>
        }
      </section>
      <WhatRemains history={history} step={step} answers={@answers} on.pick={keep(value)}/>
    }
    <Continue is_ready={@entry is not none}>children()</Continue>
  </form>
}

// An earlier step's questions, under the history that it had then. The step may not be safe any
// more, so nothing here says why or how to do it. `children` go beside Continue.
pub view QuestionsCard(
  history: History,
  step: Treatment,
  opens_by_part: Bool,
  on.answer: Entry,
  children: view(),
) {
  var answers = Answers { wants_parts: opens_by_part }
  live entry = @answers.entry(history, step)

  <form class="sheet stack" on.submit={if @entry is some(entry) { on.answer(entry) }}>
    <hgroup>
      <p class="eyebrow">"Your answers to step {history.log.size + 1}"</p>
      <h2 id="heading" tabindex="-1">{steps.headline(history, step)}</h2>
    </hgroup>
    if asks_about_patch(history, step) {
      <PatchQuestion answers={@answers} on.pick={@answers = value}/>
    }
    if @answers.has_patch_changed != true {
      if asks_about_rinse(history, step) {
        <RinseQuestion answers={@answers} on.pick={@answers = value}/>
      }
      <WhatRemains history={history} step={step} answers={@answers} on.pick={@answers = value}/>
    }
    <Continue is_ready={@entry is not none}>children()</Continue>
  </form>
}

view Continue(is_ready: Bool, children: view()) {
  <small class="muted" class.answered={is_ready}>"Answer everything above to continue."</small>
  <div class="row buttons">
    children()
    <button class="primary end" disabled={not is_ready}>
      "Continue"<Icon name={icons.arrow_right}/>
    </button>
  </div>
}

view PatchQuestion(answers: Answers, on.pick: Answers) {
  <Chips legend="Did the patch fade, run, pucker or feel different?">
    for has_changed in [false, true] {
      <Radio
        group="patch"
        is_on={answers.has_patch_changed == has_changed}
        on.pick={on.pick(Answers { ..answers, has_patch_changed: has_changed })}
      >
        if has_changed { "Yes, it changed" } else { "No, it’s the same" }
      </Radio>
    }
  </Chips>
}

view RinseQuestion(answers: Answers, on.pick: Answers) {
  <div>
    <Check
      is_on={answers.is_rinsed_clear}
      on.pick={on.pick(Answers { ..answers, is_rinsed_clear: not answers.is_rinsed_clear })}
    >
      "No suds, powder or smell are left"
    </Check>
  </div>
}

view WhatRemains(history: History, step: Treatment, answers: Answers, on.pick: Answers) {
  fn pick(part: Part, trace: Trace) {
    var next = answers
    next.traces[part] = trace
    on.pick(next)
  }

  parts = asked_parts(history, step)
  is_by_part = answers.is_by_part(history)

  named = answers.named_parts(history, step)

  if not step.is_drying() and parts.is_empty() { return }

  <section class="remains">
    <div class="row">
      <h3><Icon name={icons.search}/>"What remains?"</h3>
      if not parts.is_empty() {
        <button
          type="button"
          class="link end"
          on.click={on.pick(Answers { ..answers, wants_parts: not is_by_part })}
        >
          if is_by_part { "Answer for the whole spot" } else { "Answer part by part" }
        </button>
      }
    </div>
    if step.is_drying() and not parts.is_empty() {
      <small class="comparison muted">{steps.comparison(history)}</small>
    }
    if not is_by_part and not parts.is_empty() {
      <Chips legend="How does the spot look?">
        <Traces
          group="spot"
          subject="Spot"
          chosen={answers.spot}
          on.pick={on.pick(Answers { ..answers, spot: value })}
        />
      </Chips>
    }
    for part in parts if is_by_part or named.has(part) {
      if not is_by_part {
        <p class="alert primary" role="status">{why_named(part, answers.waiting(history, step))}</p>
      }
      <Chips legend={part.label} hint={part.sign}>
        <Traces
          group="trace-{part.name}"
          subject={part.label}
          chosen={answers.trace(history, step, part)}
          on.pick={pick(part, value)}
        />
      </Chips>
    }
    if step.is_drying() {
      <OtherMarkQuestion answers={answers} on.pick={on.pick(value)}/>
    }
  </section>
}

view Traces(group: HtmlName, subject: Str, chosen: Trace?, on.pick: Trace) {
  for trace in Trace.all {
    <Radio
      group={group}
      aria-label="{subject}: {trace.label}"
      is_on={chosen == trace}
      on.pick={on.pick(trace)}
    >
      {trace.label}
    </Radio>
  }
}

view OtherMarkQuestion(answers: Answers, on.pick: Answers) {
  <Chips legend="Any other mark?" hint="Anything else that you can see or feel on the spot">
    for other_mark in OtherMark.all {
      <Radio
        group="other-mark"
        aria-label="Any other mark: {other_mark.label}"
        is_on={answers.other_mark == other_mark}
        on.pick={on.pick(Answers { ..answers, other_mark })}
      >
        {other_mark.label}
      </Radio>
    }
  </Chips>
}
