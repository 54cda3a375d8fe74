// The buttons that leave a step without finishing it.
import ../rules/fixing { last_answered }
import ../rules/history { History }
import ../rules/planner { next_step }
import ../rules/treatments { supplies }
import ./begun_question { BegunQuestion, begun_check }

pub table Detour | label: Str {
  skip           | "Skip this one"
  stop           | "Stop here"
  resume         | "Keep trying"
  correct        | "Fix last answers"
  reopen         | "Edit details"
}

fn is_offered(detour: Detour, history: History) -> Bool {
  match detour {
    :skip => next_step(history) is some(step) and supplies.has(step)
    :stop => next_step(history) is not none and not history.is_stopped
    :resume => history.is_stopped
    :correct => last_answered(history) is not none
    :reopen => true
  }
}

// A detour doesn't depend on which step it leaves, so it goes ahead even if a "Yes" came too late.
pub view DetourButtons(history: History, on.turn: Detour) {
  live check = begun_check<Detour>(history, on.leave: on.turn(value), on.stale: on.turn(value))

  <div class="row" style.--gap="0">
    for detour in Detour.all if is_offered(detour, history) {
      <button type="button" class="ghost small" on.click={@check.leave_by(detour)}>
        {detour.label}
      </button>
    }
  </div>
  <BegunQuestion check={@check}/>
}
