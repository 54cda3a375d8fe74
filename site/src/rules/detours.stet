// The ways in which a person can leave the advice. What's been done to cloth can't be undone, so
// none of them forgets a product that has been used.
import ./history { History, Intake, Outcome }
import ./questions { asked_parts, asks_about_patch }
import ./treatments { Treatment }

// The history as it was when the step at this position was proposed.
pub fn before_step(history: History, at: Size) -> History {
  History { intake: history.intake, log: history.log[..at] }
}

// The position of the latest step that has answers to correct.
pub fn last_answered(history: History) -> Size? {
  for at, entry in reverse history.log {
    earlier = before_step(history, at)
    had_questions = asks_about_patch(earlier, entry.treatment)
      or not asked_parts(earlier, entry.treatment).is_empty()
    if had_questions and entry.outcome != :abandoned { return at }
  }

  none
}

pub fn correct(edit history: History, at: Size, outcome: Outcome) {
  claim history.log.size == old history.log.size
  claim every step in 0..history.log.size {
    history.log[step].treatment == (old history.log)[step].treatment
  }

  history.log[at].outcome = outcome
}

// The opening answers again, with the steps so far counted among what's been tried.
pub fn reopened(history: History) -> Intake {
  claim every earlier in history.intake.tried { result.tried.has(earlier) }
  claim every entry in history.log {
    if entry.treatment.is_product() { result.tried.has(entry.treatment) }
  }

  claim every entry in history.log {
    if entry.outcome is :patch_changed { result.failed_patches.has(entry.treatment) }
  }

  tried = Treatment.all.filter(treatment => {
    was_used = history.log.any(entry => entry.treatment == treatment)
    history.intake.tried.has(treatment) or (was_used and treatment.is_worth_mentioning())
  })

  Intake { ..history.intake, tried, failed_patches: history.failed_patches() }
}

// The advice and the note come from the history alone, so they're as they were too.
pub proof fn unchanged_details_change_nothing(history: History) {
  claim History { intake: reopened(history) } == history
}
