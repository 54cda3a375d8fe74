// What the page asks about a step, and how the answers become its outcome.
import json { Json }
import ./history { Entry, Finding, History, OtherMark, Outcome, Spot, Trace }
import ./planner { is_for, waiting_remedies }
import ./precautions { has_fit_target, is_gentle_enough, was_last_unclear }
import ./promises { reports_on }
import ./stains { Part }
import ./treatments { Treatment, lifts, remedies, sets }

// Water only needs testing once. A product's patch is checked each time, as damage can be slow.
pub fn asks_about_patch(history: History, step: Treatment) -> Bool {
  claim if step.is_product() or (step.is_hot and step != :hair_dryer) { result }
  claim if step is :air_dry | :hair_dryer { not result }

  if step.is_rinse() { return not history.has_water_passed() }
  step != :blot and not step.is_drying()
}

// A rinse has to be confirmed, so that a stray press can't skip one.
pub fn asks_about_rinse(history: History, step: Treatment) -> Bool {
  step.is_rinse() and not history.unrinsed().is_empty()
}

pub fn asked_parts(history: History, step: Treatment) -> List<Part> {
  // A dry check asks about every part that may remain, and a remedy about each that doesn't look
  // gone.
  claim every part in history.parts() {
    (if step is :air_dry | :hair_dryer and history.status(part) != :gone { result.has(part) })
      and (if remedies.has(step) and history.status(part) is not :looks_gone | :gone {
        result.has(part)
      })
  }

  match step {
    :blot | :rinse => []
    :air_dry | :hair_dryer => history.may_remain()
    else => history.outstanding()
  }
}

// The parts that a step is said to be for.
pub fn targets(history: History, step: Treatment) -> List<Part> {
  claim every part in result { is_gentle_enough(history.log, step, part) }
  claim result.is_empty() == not has_fit_target(history, step)

  history.parts().filter(part => is_for(history, step, part))
}

// The answers that have been given so far. Those for the spot and for its parts are both kept, so
// that a swap loses nothing, but only the ones that are showing count.
pub data Answers is Json {
  has_patch_changed: Bool? = none,
  is_rinsed_clear: Bool = false,
  // This is none until the person swaps.
  wants_parts: Bool? = none,
  spot: Trace? = none,
  traces: Map<Part, Trace> = Map(),
  other_mark: OtherMark? = none,
}

// A step opens the way that the last one was answered. The traces are looked at since an earlier
// version of the page saved unsent answers with no word of how they were asked.
pub fn Answers.is_by_part(self, history: History) -> Bool {
  if @wants_parts is some(wants_parts) { return wants_parts }
  @spot is none and (not @traces.is_empty() or history.was_last_answered_by_part())
}

// The remedies that would be left waiting, if a dry check's answer for the spot stood for every
// part.
pub fn Answers.waiting(self, history: History, step: Treatment) -> List<Treatment> {
  claim if not step.is_drying() or @is_by_part(history) or @spot is not some(:fainter | :same) {
    result.is_empty()
  }

  trace = @spot else return []
  if not step.is_drying() or @is_by_part(history) or trace is :gone | :unsure { return [] }
  check = Entry {
    treatment: step,
    outcome: :done(asked_parts(history, step).map(part => Finding { part, trace })),
  }

  waiting_remedies(History { ..history, log: history.log + [check] })
}

// The parts that are asked about by name, beside the spot, since a remedy waits for them.
pub fn Answers.named_parts(self, history: History, step: Treatment) -> List<Part> {
  waiting = @waiting(history, step)
  asked_parts(history, step).filter(part => waiting.any(remedy => sets(remedy, part)))
}

// What the person has said of a part, among the answers that are showing.
spec fn said_of(answers: Answers, history: History, step: Treatment, part: Part) -> Trace? {
  if answers.is_by_part(history) or answers.named_parts(history, step).has(part) {
    answers.traces.get(part)
  } else {
    answers.spot
  }
}

// Part by part, one that the step doesn't work on is taken to be as it was, unless the person says
// otherwise.
pub fn Answers.trace(self, history: History, step: Treatment, part: Part) -> Trace? {
  // The page never decides by itself that a part is gone.
  claim (result == :gone) == (said_of(self, history, step, part) == :gone)

  // Nor does it settle a doubt by itself, which would let a strong remedy in.
  claim if was_last_unclear(history.log, part) and said_of(self, history, step, part) is none {
    result is none | some(:unsure)
  }

  if not @is_by_part(history) {
    return if @named_parts(history, step).has(part) { @traces.get(part) } else { @spot }
  }

  if @traces.get(part) is some(trace) { return trace }
  if step.is_drying() or lifts(step, part) { return none }
  if history.status(part).is_unsure() { :unsure } else { :same }
}

// Returns none while an answer is missing.
pub fn Answers.outcome(self, history: History, step: Treatment) -> Outcome? {
  // A changed patch is always recorded, and a step is only done once its patch was found fine.
  claim (result == :patch_changed)
    == (asks_about_patch(history, step) and @has_patch_changed == true)
  claim if result is some(:done(_)) and asks_about_patch(history, step) {
    @has_patch_changed == false
  }

  // No product is taken to be rinsed out until the person says that it is.
  claim if result is some(:done(_)) and step is :rinse | :cold_water and not @is_rinsed_clear {
    every product: Treatment { not history.is_on_cloth(product) }
  }

  // Each part that was asked about is recorded as it was answered, and only an answer makes it
  // gone.
  claim if result is some(outcome) and outcome is :done(seen) {
    every part: Part {
      reports_on(outcome, part) == asked_parts(history, step).has(part)
    }
      and every finding in seen {
        match said_of(self, history, step, finding.part) {
          some(given) => finding.trace == given
          none => finding.trace != :gone
        }
      }
  }

  // The spot's answer never stands in for a part that's asked about by name.
  claim if result is some(:done(_)) {
    every part in @named_parts(history, step) { @traces.has(part) }
  }

  if asks_about_patch(history, step) and try @has_patch_changed { return :patch_changed }
  if asks_about_rinse(history, step) and not @is_rinsed_clear { return none }
  if step.is_drying() and @other_mark is none { return none }

  var findings = List<Finding>()
  for part in asked_parts(history, step) {
    findings.push(Finding { part, trace: try @trace(history, step, part) })
  }

  :done(findings)
}

// The step as it's to be recorded, or none while an answer is missing.
pub fn Answers.entry(self, history: History, step: Treatment) -> Entry? {
  claim result?.outcome == @outcome(history, step)
  claim if result is some(entry) { entry.treatment == step }

  // Every dry check has an answer about any other mark, and it's the one that was given.
  claim if result is some(entry) and step is :air_dry | :hair_dryer {
    entry.other_mark is not none and entry.other_mark == @other_mark
  }

  // A step with parts to ask about records the spot's answer exactly when that was the question.
  claim if result is some(entry) and entry.outcome is :done(_) {
    entry.spot?.trace
      == if @is_by_part(history) or asked_parts(history, step).is_empty() { none } else { @spot }
  }

  outcome = try @outcome(history, step)
  is_for_spot =
    outcome is :done(_) and not @is_by_part(history) and not asked_parts(history, step).is_empty()
  spot: Spot? = if is_for_spot and @spot is some(trace) {
    Spot { trace, named: @named_parts(history, step) }
  } else {
    none
  }

  Entry { treatment: step, outcome, spot, other_mark: @other_mark }
}
