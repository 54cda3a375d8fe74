// The work on a stain, from its first step to its ending.
import ../desk
import ../rules/history { History }
import ../rules/planner { next_step }
import ./ending { EndingCard }
import ./step_card { StepCard }

pub view Advice(history: History) {
  if next_step(history) is some(step) {
    // The key clears the answers whenever the step changes, even if another tab changed it.
    <StepCard
      key="{history.log.size} {step.name}"
      history={history}
      step={step}
      on.answer={desk.record(step, value)}
    ></StepCard>
  } else {
    <EndingCard history={history}></EndingCard>
  }
}
