// Leaving a step before it's finished. What's been done to cloth can't be undone, so a product or
// heat that has been used is never forgotten.
import ./history { Entry, History }
import ./precautions { changed_a_patch }
import ./promises { leaves_unknown_mark }
import ./questions { Answers }
import ./treatments { Treatment }

// Whether a step has to be recorded if it's left halfway, since its product would need a rinse, its
// water would have to dry, or a cleaner has to hear of its heat. Half a rinse adds nothing to cloth
// that's damp already.
pub fn counts_once_begun(history: History, step: Treatment) -> Bool {
  if step == :rinse { return not history.may_be_damp() }
  step.is_product() or step.is_wet() or step.is_hot
}

// An answer about the patch shows that a step was begun, and without one the person is asked.
pub fn asks_if_begun(history: History, step: Treatment, answers: Answers) -> Bool {
  counts_once_begun(history, step) and answers.has_patch_changed is none
}

// The history once a step has been left before it was finished. `says_begun` is the person's
// answer, if they were asked.
pub fn left_halfway(
  history: History,
  step: Treatment,
  answers: Answers,
  says_begun: Bool = false,
) -> History {
  // Nothing that was reported is lost: a product, a changed patch, a use of heat or another mark.
  spec was_used = says_begun or answers.has_patch_changed is not none
  spec has_mark = answers.other_mark is some(:yes | :unsure)
  claim if was_used and step.is_product() { result.is_on_cloth(step) }
  claim if answers.has_patch_changed == true { changed_a_patch(result, step) }
  claim if was_used and step.is_hot { result.times_begun(step) == history.times_begun(step) + 1 }
  claim if has_mark { leaves_unknown_mark(result.log) }

  // Nor is anything made up. A step that wasn't used leaves only its mark, as an air drying.
  claim if not was_used {
    result.log
      == if has_mark {
        history.log
          + [Entry { treatment: :air_dry, outcome: :abandoned, other_mark: answers.other_mark }]
      } else {
        history.log
      }
  }

  claim if answers.has_patch_changed != true {
    every treatment: Treatment {
      changed_a_patch(result, treatment) == changed_a_patch(history, treatment)
    }
  }

  // All that was recorded stays, and the step rinses nothing, dries nothing and uses up no go.
  claim result == History { ..history, log: result.log } and result.log.size >= history.log.size
  claim every at, entry in result.log {
    if at < history.log.size { entry == history.log[at] } else { entry.outcome is not :done(_) }
  }

  claim every product: Treatment {
    if history.is_on_cloth(product) { result.is_on_cloth(product) }
  }

  claim if history.may_be_damp() { result.may_be_damp() }
  claim every remedy: Treatment {
    result.finished_goes(remedy) == history.finished_goes(remedy)
  }

  is_begun = says_begun or answers.has_patch_changed is not none
  unfinished = Entry { treatment: step, outcome: :abandoned, other_mark: answers.other_mark }

  var after = copy history
  if answers.has_patch_changed == true {
    after.log.push(Entry { ..unfinished, outcome: :patch_changed })
  } else if is_begun and counts_once_begun(history, step) {
    after.log.push(unfinished)
  } else if answers.other_mark is some(:yes | :unsure) {
    after.log.push(Entry { ..unfinished, treatment: :air_dry })
  }

  after
}
