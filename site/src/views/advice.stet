// The work on a stain, from its first step to its ending.
import ../desk { Progress }
import ../rules/fixing { last_answered }
import ../rules/history { History }
import ../rules/planner { next_step }
import ../rules/treatments { Treatment }
import ./correction { Correction }
import ./detour_buttons { Detour, DetourButtons }
import ./ending { EndingCard }
import ./step_card { StepCard }

data Work { history: History?, unsent: Progress? }

// An open fix remembers how the work stood, to tell whether another tab has gone on with it.
type Fix = closed | open(began_at: Work)

fn work_now() -> Work { Work { history: desk.current, unsent: desk.unsent } }

pub view Advice(history: History) {
  var fix = Fix.closed

  fn turn_to(detour: Detour, step: Treatment?) {
    match detour {
      :skip => if step is some(supply) { desk.drop_supply(supply) }
      :correct => {
        desk.leave_step()
        @fix = :open(work_now())
      }
      :reopen => desk.reopen()
      :stop => desk.set_stopped(true)
      :resume => desk.set_stopped(false)
    }
  }

  if @fix is :open(began_at) and last_answered(history) is some(at) {
    <Correction
      key={at}
      history={history}
      at={at}
      has_work_gone_on={began_at != work_now()}
      on.close={@fix = :closed}
    />
  } else if next_step(history) is some(step) {
    // The key closes a question about leaving the step, if another tab has moved on from it.
    <StepCard
      key="{history.log.size} {step.name}"
      history={history}
      step={step}
      on.answer={desk.record(value)}
    >
      <DetourButtons history={history} on.turn={turn_to(value, step)}/>
    </StepCard>
  } else {
    <EndingCard history={history}>
      <DetourButtons history={history} on.turn={turn_to(value, none)}/>
    </EndingCard>
  }
}
