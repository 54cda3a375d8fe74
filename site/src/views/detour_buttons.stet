// The buttons that leave a step without finishing it.
import ../desk
import ../rules/fixing { last_answered }
import ../rules/history { History }
import ../rules/leaving { asks_if_begun }
import ../rules/planner { next_step }
import ../rules/questions { Answers }
import ../rules/treatments { Treatment, supplies }
import ./begun_question { BegunQuestion }

pub table Detour | label: Str {
  skip           | "Skip this one"
  stop           | "Stop here"
  resume         | "Keep trying"
  correct        | "Fix last answers"
  reopen         | "Edit details"
}

fn is_offered(detour: Detour, history: History) -> Bool {
  match detour {
    :skip => next_step(history) is some(step) and supplies.has(step)
    :stop => next_step(history) is not none and not history.is_stopped
    :resume => history.is_stopped
    :correct => last_answered(history) is not none
    :reopen => true
  }
}

// The step's product, water or heat may have reached the cloth, so the person may have to be asked.
pub view DetourButtons(history: History, answers: Answers = Answers {}, on.turn: Detour) {
  var waiting: Detour? = none
  live step = next_step(history)
  live has_to_ask = @step is some(step) and asks_if_begun(history, step, answers)

  fn choose(detour: Detour) {
    if @has_to_ask { @waiting = detour } else { on.turn(detour) }
  }

  fn leave(detour: Detour, says_begun: Bool) {
    @waiting = none
    if says_begun { desk.leave_step(says_begun: true) }
    on.turn(detour)
  }

  <div class="row" style.--gap="0">
    for detour in Detour.all if is_offered(detour, history) {
      <button type="button" class="ghost small" on.click={choose(detour)}>{detour.label}</button>
    }
  </div>

  // Another tab may have answered about the patch meanwhile.
  if @waiting is some(detour) and @step is some(step) and @has_to_ask {
    <BegunQuestion step={step} on.answer={leave(detour, value)} on.close={@waiting = none}/>
  }
}
