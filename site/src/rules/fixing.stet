// Fixing the answers to a step that's already recorded.
import ./history { Entry, History }
import ./questions { asked_parts, asks_about_patch }
import ./treatments { Treatment }

// The history as it was when the step at this position was proposed.
pub fn before_step(history: History, at: Size) -> History {
  replaced = history.log[at..].filter_map(entry => entry.earlier_intake)
  History { intake: replaced.first() else history.intake, log: history.log[..at] }
}

// The position of the latest step that has answers to correct.
pub fn last_answered(history: History) -> Size? {
  claim if result is some(found) {
    found < history.log.size and history.log[found].outcome != :abandoned
  }

  for at, entry in reverse history.log {
    earlier = before_step(history, at)
    had_questions = entry.treatment.is_drying()
      or asks_about_patch(earlier, entry.treatment)
      or not asked_parts(earlier, entry.treatment).is_empty()
    if had_questions and entry.outcome != :abandoned { return at }
  }

  none
}

// Whether this step is a rinse that stopped at its test patch, with a product still to come out.
pub fn is_rinse_owed(history: History, at: Size) -> Bool {
  entry = history.log[at]
  entry.treatment.is_rinse() and not entry.is_full_rinse() and not history.unrinsed().is_empty()
}

// Gives the step at this position the answers that `fixed` has.
pub fn correct(edit history: History, at: Size, fixed: Entry) {
  require at < history.log.size

  // Nothing changes but this step's answers, which then count even if its patch was unticked.
  claim history.intake == old history.intake and history.is_stopped == old history.is_stopped
  claim history.log.size == old history.log.size
  claim every step, entry in old history.log {
    history.log[step]
      == if step == at {
        Entry {
          ..entry,
          outcome: history.log[at].outcome,
          spot: fixed.spot,
          other_mark: fixed.other_mark,
          is_patch_excused: false,
        }
      } else {
        entry
      }
  }

  // The answers are the new ones, except that they can't finish a rinse that's owed.
  claim history.log[at].outcome
    == if fixed.outcome is :done(_) and is_rinse_owed(old history, at) {
      :abandoned
    } else {
      fixed.outcome
    }

  // No answer takes a product out of the cloth.
  claim every product: Treatment {
    if (old history).is_on_cloth(product) { history.is_on_cloth(product) }
  }

  stays_unfinished = fixed.outcome is :done(_) and is_rinse_owed(history, at)
  history.log[at].outcome = if stays_unfinished { :abandoned } else { fixed.outcome }
  history.log[at].spot = fixed.spot
  history.log[at].other_mark = fixed.other_mark
  history.log[at].is_patch_excused = false
}
