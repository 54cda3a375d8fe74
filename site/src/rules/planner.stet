// Chooses the next step. The planner only wishes for steps, and `hazard` has the last word.
import ./history { History }
import ./precautions { can_be_rinsed, holds_bleach_for_good, is_rinsed_clean, is_safe }
import ./safety { hazard }
import ./stains { Part }
import ./treatments { Treatment, lifts, remedies, steps }

// More goes than this wear the cloth more than they help.
const max_uses = 3

// A cloth that this many treatments have changed is too unstable to work on at home.
const max_failed_patches = 2

// Returns none when there's nothing more to do at home.
pub fn next_step(history: History) -> Treatment? {
  claim if result is some(next) { is_safe(history, next) }

  // A step is one that has directions and a row in the fiber table, and needs only what's at hand.
  claim if result is some(next) { steps.has(next) }
  claim if result is some(next) and next is not :blot | :rinse | :air_dry | :cold_water {
    history.intake.supplies.has(next)
  }

  // The steps don't end with a product left in cloth that could be rinsed.
  claim if result is none and can_be_rinsed(history) { is_rinsed_clean(history) }

  // Nobody is asked to go on handling bleach that can't be rinsed out.
  claim if holds_bleach_for_good(history) { result is none }

  wishes(history).first_where(next => hazard(history, next) is none)
}

fn wishes(history: History) -> List<Treatment> {
  rinse: List<Treatment> = if history.unrinsed().is_empty() { [] } else { [:rinse] }
  if is_bleach_stuck(history) { return [] }
  if history.is_stopped { return rinse }
  if is_too_fragile(history) {
    return if history.lost_spill_since_dry_check() { rinse + [:air_dry] } else { rinse }
  }

  if history.log.is_empty() and history.intake.tried.is_empty() { return [:blot] }

  remedy = best_remedy(history) else {
    return if needs_dry_check(history) { rinse + [:air_dry] } else { rinse }
  }

  // Whatever the person has just tried comes out first, since it may be harming the cloth.
  is_first = history.just_tried().any(tried => tried.is_product()) and not remedy.is_rinse()
  if is_first { rinse + [remedy] } else { [remedy] + rinse }
}

pub fn is_bleach_stuck(history: History) -> Bool {
  history.is_on_cloth(:chlorine_bleach)
    and not history.lacks_details()
    and hazard(history, :rinse) is not none
}

pub fn is_too_fragile(history: History) -> Bool {
  history.failed_patches().size >= max_failed_patches
}

// The parts are taken from the surface down, since wax and grease shield what's under them.
pub fn best_remedy(history: History) -> Treatment? {
  claim if result is some(best) { remedies.has(best) and is_ready(history, best) }

  for part in history.showing() {
    ready =
      remedies.filter(remedy => could_help(history, remedy, part) and is_ready(history, remedy))

    // A product that has already been tried gets a proper go, but only after the others.
    untried =
      ready.first_where(remedy => not (remedy.is_product() and history.intake.tried.has(remedy)))
    if not ready.is_empty() { return untried else ready[0] }
  }

  none
}

pub fn could_help(history: History, remedy: Treatment, part: Part) -> Bool {
  has_stalled =
    history.log.any(entry => entry.treatment == remedy and entry.trace_of(part) == :same)
  goes = history.log.count(entry => entry.treatment == remedy and entry.outcome is :done(_))
  lifts(remedy, part) and not has_stalled and goes < max_uses
}

pub fn is_at_hand(history: History, remedy: Treatment) -> Bool {
  remedy == :cold_water or history.intake.supplies.has(remedy)
}

fn is_ready(history: History, remedy: Treatment) -> Bool {
  if not is_at_hand(history, remedy) { return false }
  obstacle = hazard(history, remedy) else return true
  obstacle == :unrinsed and hazard(history, :rinse) is none
}

fn needs_dry_check(history: History) -> Bool {
  history.may_be_damp()
    or history.lost_spill_since_dry_check()
    or history.parts().any(part => history.status(part) is :unsure | :looks_gone)
}
