// The work on a stain, from its first step to its ending.
import ../desk { Progress }
import ../rules/fixing { before_step, is_rinse_owed, last_answered }
import ../rules/history { Entry, History, Outcome }
import ../rules/planner { next_step }
import ../rules/treatments { Treatment }
import ./begun_question { BegunQuestion, begun_check }
import ./bleach_warning { BleachWarning }
import ./detour_buttons { Detour, DetourButtons }
import ./ending { EndingCard }
import ./step_card { QuestionsCard, StepCard }

pub view Advice(history: History) {
  // While a fix is open, this is how the work stood when it was opened.
  var before_fix: (History?, Progress?)? = none

  fn turn_to(detour: Detour, step: Treatment?) {
    match detour {
      :skip => if step is some(supply) { desk.drop_supply(supply) }
      :correct => {
        desk.leave_step()
        @before_fix = (desk.current, desk.unsent)
      }
      :reopen => desk.reopen()
      :stop => desk.set_stopped(true)
      :resume => desk.set_stopped(false)
    }
  }

  if @before_fix is some(before) and last_answered(history) is some(at) {
    <Correction
      key={at}
      history={history}
      at={at}
      has_work_gone_on={before != (desk.current, desk.unsent)}
      on.close={@before_fix = none}
    />
  } else if next_step(history) is some(step) {
    // The key closes a question about leaving the step, if another tab has moved on from it.
    <StepCard
      key="{history.log.size} {step.name}"
      history={history}
      step={step}
      on.answer={desk.record(value)}
    >
      <DetourButtons history={history} on.turn={turn_to(value, step)}/>
    </StepCard>
  } else {
    <EndingCard history={history}>
      <DetourButtons history={history} on.turn={turn_to(value, none)}/>
    </EndingCard>
  }
}

// A fix leaves the step that the work is at. If that has gone on in another tab, the person may
// have to be asked again whether they've begun it.
view Correction(history: History, at: Size, has_work_gone_on: Bool, on.close) {
  live check = begun_check<Entry>(
    history,
    is_settled: not has_work_gone_on,
    on.leave: close(value),
    on.stale: close(none),
  )

  fn finish(fixed: Entry?) {
    if fixed is some(entry) { @check.leave_by(entry) } else { close(none) }
  }

  fn close(fixed: Entry?) {
    if fixed is some(entry) { desk.correct(at, entry) }
    desk.show_heading()
    on.close()
  }

  fn finish_at_patch(so_far: Outcome?) {
    finish(so_far.map(outcome => Entry {
      treatment: history.log[at].treatment,
      outcome,
      spot: none,
    }))
  }

  <BleachWarning history={history}/>
  <BegunQuestion check={@check}/>
  if is_rinse_owed(history, at) {
    <OwedRinse on.answer={finish_at_patch(value)}/>
    return
  }

  if history.log[at].outcome == :patch_changed {
    <p class="alert primary">
      "This step stopped at its test patch. Only say what remains if you had treated the stain too."
    </p>
    <div>
      <button on.click={finish_at_patch(:abandoned)}>
        "The patch is fine, but I stopped there"
      </button>
    </div>
  } else {
    <p class="alert primary">
      "You’ve already done this step, so don’t repeat it. Just answer again."
    </p>
  }
  <QuestionsCard
    history={before_step(history, at)}
    step={history.log[at].treatment}
    opens_by_part={history.was_last_answered_by_part()}
    on.answer={finish(value)}
  >
    <button type="button" class="ghost" on.click={finish(none)}>"Keep my answers"</button>
  </QuestionsCard>
}

// The person was told to keep the water off the stain, so only the patch's answer can be fixed.
view OwedRinse(on.answer: Outcome?) {
  <section class="sheet stack">
    <hgroup>
      <h2 id="heading" tabindex="-1">"Did cold water change the test patch?"</h2>
      <p>"The rinse stopped there. If the patch is fine, the rinse still has to be done."</p>
    </hgroup>
    <div class="row buttons">
      <button on.click={on.answer(:abandoned)}>"No, it’s the same"</button>
      <button on.click={on.answer(:patch_changed)}>"Yes, it changed"</button>
      <button class="ghost end" on.click={on.answer(none)}>"Keep my answers"</button>
    </div>
  </section>
}
