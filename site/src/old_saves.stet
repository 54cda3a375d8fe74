// Repairs to what earlier versions of the page saved. Work that this version saved needs none.
//
// An old save is also allowed for by the defaults of its types' fields, by Garment's `upgrade`, by
// `Answers.is_by_part` and by a step's `headline`.
import json
import ./desk { BeforeEdit, Progress, Saved }
import ./rules/editing { drops_a_spill, reopened }
import ./rules/fixing { before_step }
import ./rules/history { History }
import ./rules/leaving { left_halfway }
import ./rules/planner { next_step }

// A save doesn't say which version wrote it, so every save is read through here.
pub fn read(text: Str) -> Saved? {
  var saved = try json.try_decode<Saved>(text)
  if edit saved.history is some(history) { mark_removed_spills(edit history) }
  if edit saved.set_aside is some(history) { mark_removed_spills(edit history) }
  record_stray_progress(edit saved)
  saved
}

// An earlier version didn't mark where a spill was taken away, but it did save the details that
// each step had.
fn mark_removed_spills(edit history: History) {
  for at in 0..history.log.size {
    if drops_a_spill(before_step(history, at).intake, before_step(history, at + 1).intake) {
      history.log[at].is_spill_removed_after = true
    }
  }
}

// Another version may have been at a step that this one doesn't advise, or have left one for an
// edit. What was reported of that step still counts.
fn record_stray_progress(edit saved: Saved) {
  progress = copy (saved.progress else return)
  if saved.history is some(history) and next_step(history) == progress.step { return }
  edit work = if saved.history is none { saved.set_aside } else { saved.history }
  left = work.map(history => left_halfway(history, progress.step, progress.answers))
  if left == work { return }
  work = left
  saved.progress = none
}

// An edit that an earlier version began has only the work to go back to, if it's canceled.
pub fn before_edit(set_aside: History, progress: Progress?) -> BeforeEdit {
  BeforeEdit { draft: reopened(set_aside), history: set_aside, progress }
}
