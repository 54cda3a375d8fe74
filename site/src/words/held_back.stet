// Why the page isn't using the other things that would lift the stain, or the hair dryer.
import ../rules/history { History }
import ../rules/planner { could_help, is_spent, next_step, wants_hair_dryer }
import ../rules/safety { Hazard, could_set, hazard }
import ../rules/stains { Part }
import ../rules/treatments { Treatment, lifts, remedies, sets }
import ./phrases { awaited_names, part_names, residue_names, treatment_names }

// Each reason finishes a sentence that begins with the treatment's name.
pub data HeldBack { key treatment: Treatment, reason: Text }

pub fn held_back(history: History) -> List<HeldBack> {
  var held = remedies.filter_map(remedy => reason_against(history, remedy)
    .map(reason => HeldBack { treatment: remedy, reason }))
  if reason_against_hair_dryer(history) is some(reason) {
    held.insert(0, HeldBack { treatment: :hair_dryer, reason })
  }

  held
}

// What a step in the plan waits for, if doing it now would set a part or an unknown mark.
pub fn condition(history: History, step: Treatment) -> Text? {
  parts = history.parts().filter(part => could_set(history, step, part))
  awaited = awaited_names(parts, step.is_hot and history.may_have_unknown_mark())
  if awaited.is_empty() { return none }
  cloth = if step.is_hot { " from dry cloth" } else { "" }
  "only once you’ve seen the {awaited} gone{cloth}"
}

// Why a dry check asks about this part by name.
pub fn why_named(part: Part, waiting: [Treatment]) -> Text {
  held = waiting.filter(remedy => sets(remedy, part))
  verb = if held.size == 1 { "waits" } else { "wait" }
  "The {treatment_names(held)} {verb} for the {part_names([part])} to be gone."
}

fn reason_against(history: History, remedy: Treatment) -> Text? {
  parts = history.outstanding().filter(part => lifts(remedy, part))
  if parts.is_empty() { return none }
  if parts.all(part => is_spent(history, remedy, part)) { return "has done all that it can" }
  if hazard(history, remedy) is some(obstacle) and explain(obstacle) is some(reason) {
    return reason
  }

  if parts.any(part => could_help(history, remedy, part)) { return none }
  "is held back while you can’t tell what’s left"
}

// Someone who has ticked it, and is told to wait for hours, needs to hear why.
fn reason_against_hair_dryer(history: History) -> Text? {
  if next_step(history) != :air_dry or not wants_hair_dryer(history) { return none }
  obstacle = try hazard(history, :hair_dryer)
  if obstacle != :unrinsed { return explain(obstacle) }
  "mustn’t heat the {residue_names(history.unrinsed())} left in the cloth"
}

fn explain(obstacle: Hazard) -> Text? {
  match obstacle {
    :harms_fiber(harm) => harm
    :against_label => "needs a care label that allows it"
    :bleaches_color => "could bleach anything but white"
    :failed_patch => "changed the test patch"
    :water_failed_patch => "is a liquid, and even water changed the test patch"
    :iron_failed_patch => "is heat, and the iron changed the test patch"
    :reacts_with_chlorine => "can react dangerously with the chlorine bleach that was tried"
    :would_set(part) => "would set any {part_names([part])} that’s left"
    :unknown_mark => "could set an unknown mark"
    :damp => "only works on dry cloth"
    :unrinsed | :lacks_details => none
  }
}
