// The page's state. It's saved in the browser, since a stain can take hours to soak and dry.
import json { Json }
import storage
import widgets/dialog
import widgets/toasts
import ./old_saves
import ./rules/editing
import ./rules/fixing
import ./rules/history { Entry, History, Intake }
import ./rules/leaving
import ./rules/planner { next_step }
import ./rules/questions { Answers }
import ./rules/treatments { Treatment }

// How far the person has got with the step on the screen. It's dropped whenever the history
// changes, so that an answer is never carried over to cloth that it wasn't about. So a change that
// doesn't finish the step has to start from `with_step_left`.
pub data Progress is Json {
  step: Treatment,
  answers: Answers = Answers {},
  timer_ends_at: Moment? = none,
}

// What a canceled edit goes back to.
pub data BeforeEdit is Json { draft: Intake, history: History, progress: Progress? }

// The page is in one of three states, which three of these fields tell apart.
//
//     State                 history    set_aside   before_edit
//     Describing a stain    none       none        none
//     Working on it         the work   none        none
//     Editing its details   none       the work    how to cancel
//
// In an edit, `set_aside` has the work with its step left, and "Get advice" goes on from there.
// `before_edit` has it with that step still open, and "Cancel" goes back to that.
pub data Saved {
  // What the form shows.
  draft: Intake = Intake {},
  history: History? = none,
  set_aside: History? = none,
  progress: Progress? = none,
  // The person's own supplies, while the draft has an example's.
  own_supplies: List<Treatment>? = none,
  before_edit: BeforeEdit? = none,
}

pub Saved is Json { is_saved = true }

fn Saved.move_to(edit self, next: History) {
  if @history != next and @set_aside != next { @progress = none }
  @history = next
  @set_aside = none
  @before_edit = none
}

fn Saved.progress_with(self, step: Treatment) -> Progress {
  if @progress is some(progress) and progress.step == step { return progress }
  Progress { step }
}

// The history, with whatever any tab has reported of the step that it's at.
fn Saved.with_step_left(self, history: History, says_begun: Bool = false) -> History {
  step = next_step(history) else return history
  leaving.left_halfway(history, step, @progress_with(step).answers, says_begun: says_begun)
}

// Puts a stain's details in the form. Only an example is begun with no spill there, and then the
// form's supplies are the person's own, which are kept for when they start over.
fn Saved.fill_form(edit self, details: Intake) {
  if @draft.spills.is_empty() { @own_supplies = @draft.supplies }
  @draft = details
}

fn Saved.start_over(edit self) {
  self = Saved { draft: Intake { supplies: @own_supplies else @draft.supplies } }
}

live store = storage.slot("stain", Saved {}, from_text: old_saves.read)

var screens_shown = 0

pub live draft = @store.value.draft
pub live current = @store.value.history
pub live unsent = @store.value.progress
pub live is_unreadable = @store.is_unreadable
pub live is_editing = @store.value.set_aside is not none
pub live patches_before_edit: List<Treatment> = @store.value.set_aside?.failed_patches() else []

// Another tab may have saved something that this one hasn't heard of yet. So a change to the work
// goes through one of the next two functions, which drop it if it's out of date. The form's changes
// need neither, since the tabs share the form, and `begin` and `cancel_edit` check its state.

// For a change that writes over the step's unsent answers or discards them, and so would lose any
// that it hadn't seen. Returns whether the change was made.
fn change_if_all_is_as(seen: Saved, change: pure fn(edit Saved)) -> ignorable Bool {
  @store.change(saved => {
    if saved != seen { return false }
    change(edit saved)
    true
  })
}

// For a change that starts from `with_step_left`. That records the newest unsent answers, so only
// the history has to be as it was seen. Returns whether the change was made.
fn change_if_history_is(seen: History, change: pure fn(edit Saved)) -> ignorable Bool {
  @store.change(saved => {
    if saved.history != seen { return false }
    change(edit saved)
    true
  })
}

pub fn set_draft(intake: Intake) { @store.change(saved => saved.draft = copy intake) }

pub fn begin(intake: Intake) {
  @store.change(saved => {
    if saved.history is not none { return }
    saved.move_to(match saved.set_aside {
      some(history) => editing.edited(history, intake)
      none => History { intake }
    })
  })

  show_heading()
}

pub fn progress_with(step: Treatment) -> Progress { @store.value.progress_with(step) }

pub fn set_progress(next: Progress) {
  seen = copy @store.value
  change_if_all_is_as(seen, saved => saved.progress = copy next)
}

pub fn record(entry: Entry) {
  seen = copy @store.value
  var next = copy (@current else return)
  next.log.push(entry)
  change_if_all_is_as(seen, saved => saved.move_to(next))
  show_heading()
}

// Returns false if another tab had moved on, so that nothing was recorded.
pub fn leave_step(says_begun: Bool = false) -> ignorable Bool {
  update(_ => {}, says_begun: says_begun)
}

pub fn correct(at: Size, fixed: Entry) {
  update(history => fixing.correct(edit history, at, fixed))
}

pub fn add_supply(supply: Treatment) { update(history => history.intake.supplies.push(supply)) }

pub fn drop_supply(supply: Treatment) {
  update(history => history.intake.supplies.retain(other => other != supply))
}

pub fn set_stopped(is_stopped: Bool) { update(history => history.is_stopped = is_stopped) }

// What was reported of the step on the screen is recorded, unless the edit is canceled. That brings
// back the step's answers, which still report it.
pub fn reopen() {
  seen = copy (@current else return)
  change_if_history_is(seen, saved => {
    saved.before_edit = BeforeEdit { draft: saved.draft, history: seen, progress: saved.progress }
    history = saved.with_step_left(seen)
    if history != seen { saved.progress = none }
    saved.fill_form(editing.reopened(history))
    saved.history = none
    saved.set_aside = history
  })

  show_heading()
}

pub fn cancel_edit() {
  @store.change(saved => {
    history = saved.set_aside else return
    before = saved.before_edit else old_saves.before_edit(history, saved.progress)
    saved = Saved {
      ..saved,
      draft: before.draft,
      history: before.history,
      progress: before.progress,
      set_aside: none,
      before_edit: none,
    }
  })

  show_heading()
}

pub action ask_to_start_over() {
  skip if running

  seen = copy @store.value
  is_sure = await dialog.confirm(
    "Forget this stain?",
    detail: "Its steps and its note will be lost.",
    accept: "Forget it",
    decline: "Keep it",
    is_destructive: true,
  )
  if not is_sure { return }
  is_forgotten = change_if_all_is_as(seen, saved => saved.start_over())
  if not is_forgotten {
    toasts.show("The stain has changed in another tab, so it was kept.")
  }

  show_heading()
}

// Leaves the step that was on the screen, and makes a change.
fn update(change: pure fn(edit History), says_begun: Bool = false) -> ignorable Bool {
  seen = copy (@current else return false)
  is_made = change_if_history_is(seen, saved => {
    var next = saved.with_step_left(seen, says_begun: says_begun)
    change(edit next)
    saved.move_to(next)
  })

  show_heading()
  is_made
}

pub fn show_heading() { @screens_shown += 1 }

// A handler can't move the focus itself, since its button is often gone with the old screen.
task follow_heading {
  run while @screens_shown > 0
  restart on @screens_shown

  Window.focus("heading")
  Window.scroll_to("top")
}
