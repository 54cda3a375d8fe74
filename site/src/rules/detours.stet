// The ways in which a person can leave the advice. What's been done to cloth can't be undone, so
// none of them forgets a product or heat that has been used.
import ./history { Entry, History, Intake }
import ./precautions { changed_a_patch }
import ./promises { has_rinse_from, leaves_unknown_mark }
import ./questions { Answers, asked_parts, asks_about_patch }
import ./stains { Part, parts_in, parts_of }
import ./treatments { Treatment }

// The history as it was when the step at this position was proposed.
pub fn before_step(history: History, at: Size) -> History {
  replaced = history.log[at..].filter_map(entry => entry.earlier_intake)
  History { intake: replaced.first() else history.intake, log: history.log[..at] }
}

// Whether a step has to be recorded if it's left halfway, since its product would need a rinse, its
// water would have to dry, or a cleaner has to hear of its heat. Half a rinse adds nothing to cloth
// that's damp already.
pub fn counts_once_begun(history: History, step: Treatment) -> Bool {
  if step == :rinse { return not history.may_be_damp() }
  step.is_product() or step.is_wet() or step.is_hot
}

// An answer about the patch shows that a step was begun, and without one the person is asked.
pub fn asks_if_begun(history: History, step: Treatment, answers: Answers) -> Bool {
  counts_once_begun(history, step) and answers.has_patch_changed is none
}

// The history once a step has been left before it was finished. `says_begun` is the person's
// answer, if they were asked.
pub fn left_halfway(
  history: History,
  step: Treatment,
  answers: Answers,
  says_begun: Bool = false,
) -> History {
  // Nothing that was reported is lost: a product, a changed patch, a use of heat or another mark.
  spec was_used = says_begun or answers.has_patch_changed is not none
  spec has_mark = answers.other_mark is some(:yes | :unsure)
  claim if was_used and step.is_product() { result.is_on_cloth(step) }
  claim if answers.has_patch_changed == true { changed_a_patch(result, step) }
  claim if was_used and step.is_hot { result.times_used(step) == history.times_used(step) + 1 }
  claim if has_mark { leaves_unknown_mark(result.log) }

  // Nor is anything made up. A step that wasn't used leaves only its mark, as an air drying.
  claim if not was_used {
    result.log
      == if has_mark {
        history.log
          + [Entry { treatment: :air_dry, outcome: :abandoned, other_mark: answers.other_mark }]
      } else {
        history.log
      }
  }

  claim if answers.has_patch_changed != true {
    every treatment: Treatment {
      changed_a_patch(result, treatment) == changed_a_patch(history, treatment)
    }
  }

  // All that was recorded stays, and the step rinses nothing, dries nothing and uses up no go.
  claim result == History { ..history, log: result.log } and result.log.size >= history.log.size
  claim every at, entry in result.log {
    if at < history.log.size { entry == history.log[at] } else { entry.outcome is not :done(_) }
  }

  claim every product: Treatment {
    if history.is_on_cloth(product) { result.is_on_cloth(product) }
  }

  claim if history.may_be_damp() { result.may_be_damp() }
  claim every remedy: Treatment {
    result.finished_goes(remedy) == history.finished_goes(remedy)
  }

  is_begun = says_begun or answers.has_patch_changed is not none
  unfinished = Entry { treatment: step, outcome: :abandoned, other_mark: answers.other_mark }
  var after = copy history
  if answers.has_patch_changed == true {
    after.log.push(Entry { ..unfinished, outcome: :patch_changed })
  } else if is_begun and counts_once_begun(history, step) {
    after.log.push(unfinished)
  } else if answers.other_mark is some(:yes | :unsure) {
    after.log.push(Entry { ..unfinished, treatment: :air_dry })
  }

  after
}

// The position of the latest step that has answers to correct.
pub fn last_answered(history: History) -> Size? {
  claim if result is some(found) {
    found < history.log.size and history.log[found].outcome != :abandoned
  }

  for at, entry in reverse history.log {
    earlier = before_step(history, at)
    had_questions = entry.treatment.is_drying()
      or asks_about_patch(earlier, entry.treatment)
      or not asked_parts(earlier, entry.treatment).is_empty()
    if had_questions and entry.outcome != :abandoned { return at }
  }

  none
}

// Whether this step is a rinse that stopped at its test patch, with a product still to come out.
pub fn is_rinse_owed(history: History, at: Size) -> Bool {
  entry = history.log[at]
  entry.treatment.is_rinse() and not entry.is_full_rinse() and not history.unrinsed().is_empty()
}

// Gives the step at this position the answers that `fixed` has.
pub fn correct(edit history: History, at: Size, fixed: Entry) {
  require at < history.log.size

  // Nothing changes but this step's answers, which then count even if its patch was unticked.
  claim history.intake == old history.intake and history.is_stopped == old history.is_stopped
  claim history.log.size == old history.log.size
  claim every step, entry in old history.log {
    history.log[step]
      == if step == at {
        Entry {
          ..entry,
          outcome: history.log[at].outcome,
          spot: fixed.spot,
          other_mark: fixed.other_mark,
          is_patch_excused: false,
        }
      } else {
        entry
      }
  }

  // The answers are the new ones, except that they can't finish a rinse that's owed.
  claim history.log[at].outcome
    == if fixed.outcome is :done(_) and is_rinse_owed(old history, at) {
      :abandoned
    } else {
      fixed.outcome
    }

  // No answer takes a product out of the cloth.
  claim every product: Treatment {
    if (old history).is_on_cloth(product) { history.is_on_cloth(product) }
  }

  stays_unfinished = fixed.outcome is :done(_) and is_rinse_owed(history, at)
  history.log[at].outcome = if stays_unfinished { :abandoned } else { fixed.outcome }
  history.log[at].spot = fixed.spot
  history.log[at].other_mark = fixed.other_mark
  history.log[at].is_patch_excused = false
}

// The opening answers again, with every changed patch listed so that it can be unticked.
pub fn reopened(history: History) -> Intake {
  claim result.tried == history.intake.tried
  claim every treatment: Treatment {
    result.failed_patches.has(treatment) == history.has_failed_patch(treatment)
  }

  Intake { ..history.intake, failed_patches: history.failed_patches() }
}

fn drops_a_spill(before: Intake, after: Intake) -> Bool {
  before.spills.any(spill => not after.spills.has(spill))
}

// An earlier version of the page didn't mark where a spill was taken away, but it did save the
// details that each step had.
pub fn mark_removed_spills(edit history: History) {
  for at in 0..history.log.size {
    if drops_a_spill(before_step(history, at).intake, before_step(history, at + 1).intake) {
      history.log[at].is_spill_removed_after = true
    }
  }
}

// The same work, going on with the details as they've been edited.
pub fn edited(history: History, draft: Intake) -> History {
  // The details are the new ones, and no step or answer is lost.
  claim result.intake == Intake { ..draft, failed_patches: result.intake.failed_patches }
  claim result.log.size == history.log.size and result.is_stopped == history.is_stopped
  claim every at, entry in history.log {
    result.log[at].treatment == entry.treatment
      and result.log[at].outcome == entry.outcome
      and result.log[at].spot == entry.spot
  }

  // Each part of a new spill is still there, and every other part is as it was.
  claim every part: Part {
    is_new = any spill in draft.spills {
      not history.intake.spills.has(spill) and parts_in(spill).has(part)
    }

    result.status(part) == if is_new { :showing } else { history.status(part) }
  }

  // Taking a spill away after a step leaves a doubt, and no edit settles one.
  spec loses_spill = any spill in history.intake.spills { not draft.spills.has(spill) }
  claim result.may_have_unknown_mark()
    == (history.may_have_unknown_mark() or (loses_spill and history.log.size > 0))

  // What's newly ticked counts as just used.
  claim every tried in draft.tried {
    if not history.intake.tried.has(tried) {
      (if tried.is_product() { result.is_on_cloth(tried) })
        and (if tried.is_wet() { result.may_be_damp() })
    }
  }

  // No product escapes its rinse, unless the person takes back their own tick.
  claim every product: Treatment {
    is_unticked = history.intake.tried.has(product) and not draft.tried.has(product)
    if history.is_on_cloth(product) and not is_unticked { result.is_on_cloth(product) }
  }

  // A changed patch counts exactly while it's ticked.
  claim every treatment: Treatment {
    result.has_failed_patch(treatment) == draft.failed_patches.has(treatment)
  }

  before = history.intake

  // A step's changed patch is kept in the log alone, so that fixing its answer still clears it.
  failed_patches = before.failed_patches.filter(failed => draft.failed_patches.has(failed))
    + draft.failed_patches.filter(failed => not history.has_failed_patch(failed))
  intake = Intake { ..draft, failed_patches }

  var log = history.log.map(entry => {
    is_unticked = entry.has_failed_patch() and not draft.failed_patches.has(entry.treatment)
    Entry { ..entry, is_patch_excused: entry.is_patch_excused or is_unticked }
  })

  new_parts = parts_of(draft.spills.filter(spill => not before.spills.has(spill)))
  if edit log.last() is some(latest) {
    latest.spilled_after += new_parts
    latest.tried_after += draft.tried.filter(tried => not before.tried.has(tried))
    if drops_a_spill(before, draft) { latest.is_spill_removed_after = true }
    if intake != before and latest.earlier_intake is none { latest.earlier_intake = before }
  }

  after = History { ..history, intake, log }

  // The rest is proof: of the patches, then the rinses, and then the parts.
  prove every at, entry in history.log {
    after.log[at].has_failed_patch()
      == (entry.has_failed_patch() and draft.failed_patches.has(entry.treatment))
  }

  prove every start: Int {
    has_rinse_from(after.log, start) == has_rinse_from(history.log, start)
  }

  prove every part: Part {
    new_parts.has(part)
      == any spill in draft.spills { not before.spills.has(spill) and parts_in(spill).has(part) }
  }

  prove every part: Part {
    if not new_parts.has(part) { after.status(part) == history.status(part) }
  } by {
    if not new_parts.has(part) { same_reports_give_same_status(history, after, part) }
  }

  after
}

proof fn same_reports_give_same_status(before: History, after: History, part: Part) {
  require after.log.size == before.log.size
  require every at, entry in before.log {
    after.log[at].treatment == entry.treatment
      and after.log[at].trace_of(part) == entry.trace_of(part)
      and after.log[at].spilled_after.has(part) == entry.spilled_after.has(part)
  }

  claim after.status(part) == before.status(part)
}

// The advice and the note come from the history alone, so they're as they were too.
pub proof fn unchanged_details_change_nothing(history: History) {
  claim edited(history, reopened(history)) == history

  (before, draft) = (history.intake, reopened(history))
  prove before.failed_patches.filter(failed => draft.failed_patches.has(failed))
    == before.failed_patches
  prove draft.failed_patches.filter(failed => not history.has_failed_patch(failed)).is_empty()
  prove edited(history, draft).intake == before
  prove every entry in history.log {
    if entry.has_failed_patch() { draft.failed_patches.has(entry.treatment) }
  }

  prove draft.tried.filter(tried => not before.tried.has(tried)).is_empty()
  prove draft.spills.filter(spill => not before.spills.has(spill)).is_empty()
  prove parts_of(draft.spills.filter(spill => not before.spills.has(spill))).is_empty()
}
