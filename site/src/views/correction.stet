// The screen for "Fix last answers".
import ../desk
import ../rules/fixing { before_step, is_rinse_owed }
import ../rules/history { Entry, History, Outcome }
import ./begun_question { BegunQuestion, begun_check }
import ./bleach_warning { BleachWarning }
import ./step_card { QuestionsCard }

// A fix leaves the step that the work is at. If that has gone on in another tab, the person may
// have to be asked again whether they've begun it.
pub view Correction(history: History, at: Size, has_work_gone_on: Bool, on.close) {
  live check = begun_check<Entry>(
    history,
    is_settled: not has_work_gone_on,
    on.leave: save(value),
    on.stale: close(),
  )

  fn finish(fixed: Entry) { @check.leave_by(fixed) }

  fn finish_at_patch(outcome: Outcome) {
    finish(Entry { treatment: history.log[at].treatment, outcome, spot: none })
  }

  fn save(fixed: Entry) {
    desk.correct(at, fixed)
    close()
  }

  fn close() {
    desk.show_heading()
    on.close()
  }

  <BleachWarning history={history}/>
  <BegunQuestion check={@check}/>
  if is_rinse_owed(history, at) {
    <OwedRinse on.answer={finish_at_patch(value)} on.keep={close()}/>
    return
  }

  if history.log[at].outcome == :patch_changed {
    <p class="alert primary">
      "This step stopped at its test patch. Only say what remains if you had treated the stain too."
    </p>
    <div>
      <button on.click={finish_at_patch(:abandoned)}>
        "The patch is fine, but I stopped there"
      </button>
    </div>
  } else {
    <p class="alert primary">
      "You’ve already done this step, so don’t repeat it. Just answer again."
    </p>
  }
  <QuestionsCard
    history={before_step(history, at)}
    step={history.log[at].treatment}
    opens_by_part={history.was_last_answered_by_part()}
    on.answer={finish(value)}
  >
    <button type="button" class="ghost" on.click={close()}>"Keep my answers"</button>
  </QuestionsCard>
}

// The person was told to keep the water off the stain, so only the patch's answer can be fixed.
view OwedRinse(on.answer: Outcome, on.keep) {
  <section class="sheet stack">
    <hgroup>
      <h2 id="heading" tabindex="-1">"Did cold water change the test patch?"</h2>
      <p>"The rinse stopped there. If the patch is fine, the rinse still has to be done."</p>
    </hgroup>
    <div class="row buttons">
      <button on.click={on.answer(:abandoned)}>"No, it’s the same"</button>
      <button on.click={on.answer(:patch_changed)}>"Yes, it changed"</button>
      <button class="ghost end" on.click={on.keep()}>"Keep my answers"</button>
    </div>
  </section>
}
