// Chooses the next step. The planner only wishes for steps, and `hazard` has the last word.
import ./history { Entry, History }
import ./precautions {
  can_be_rinsed, can_take_dry_heat, changed_a_patch, has_dried, has_fit_target, is_gentle_enough,
  holds_bleach_for_good, is_rinsed_clean, is_safe, was_last_seen_gone,
}
import ./promises { is_described, reports_on }
import ./safety { hazard }
import ./stains { Part }
import ./treatments { Treatment, lifts, remedies, steps }

// More goes than this wear the cloth more than they help.
const max_finished_goes = 3

// A cloth that this many treatments have changed is too unstable to work on at home.
const max_failed_patches = 2

// The owner's three reasons to end with something left to try.
pub spec fn may_end_early(history: History) -> Bool {
  history.is_stopped or history.failed_patches().size >= 2 or holds_bleach_for_good(history)
}

// Only damaged saved text is like this, since blotting and drying have no patch test.
spec fn is_damaged(history: History) -> Bool {
  not is_described(history) or changed_a_patch(history, :blot) or changed_a_patch(history, :air_dry)
}

// The part was unchanged after the remedy, or at the first dry check after a step of the remedy's
// that covered it.
spec fn has_done_all_it_can(log: [Entry], remedy: Treatment, part: Part) -> Bool {
  any at in 0..log.size {
    log[at].treatment == remedy
      and reports_on(log[at].outcome, part)
      and (log[at].trace_of(part) == :same or any check in at + 1..log.size {
        log[check].treatment is :air_dry | :hair_dryer
          and log[check].trace_of(part) == :same
          and every between in at + 1..check { not log[between].is_dry_check() }
      })
  }
}

// A remedy has a go left, and lifts a part that may remain, for which it hasn't done all it can
// and is gentle enough.
spec fn is_worth_a_go(history: History, remedy: Treatment) -> Bool {
  history.log.count(entry => entry.treatment == remedy and entry.outcome is :done(_)) < 3
    and any part in history.parts() {
      history.status(part) != :gone
        and lifts(remedy, part)
        and not has_done_all_it_can(history.log, remedy, part)
        and is_gentle_enough(history.log, remedy, part)
    }
}

// Returns none when there's nothing more to do at home.
pub fn next_step(history: History) -> Treatment? {
  claim if result is some(next) { is_safe(history, next) }

  // A step is one that has directions and a row in the fiber table, and needs only what's at hand.
  claim if result is some(next) { steps.has(next) }
  claim if result is some(next) and next is not :blot | :rinse | :air_dry | :cold_water {
    history.intake.supplies.has(next)
  }

  // No remedy is chosen for the sake of a part that's unclear, unless it's gentle and untried.
  claim if result is some(next) and remedies.has(next) { has_fit_target(history, next) }

  // The hair dryer is only for damp cloth, and that's only left to the air if the hair dryer is
  // missing or unsafe.
  claim if result == :hair_dryer { history.may_be_damp() }
  claim if result == :air_dry and history.may_be_damp() {
    not (history.intake.supplies.has(:hair_dryer) and is_safe(history, :hair_dryer))
  }

  // Cloth that has to be spared the iron or the tumble dryer is never blow-dried.
  claim if result == :hair_dryer { can_take_dry_heat(history) }

  // A product that the person tried comes out before any other step, if it can be rinsed.
  claim every tried in history.intake.tried {
    if history.is_on_cloth(tried) and can_be_rinsed(history) {
      result is some(:rinse | :cold_water)
    }
  }

  // The steps don't end with a product left in cloth that could be rinsed.
  claim if result is none and can_be_rinsed(history) { is_rinsed_clean(history) }

  // Nobody is asked to go on handling bleach that can't be rinsed out.
  claim if holds_bleach_for_good(history) { result is none }

  // The steps don't give up early. No safe remedy at hand could still help, and none is only
  // waiting for the cloth to be dried and checked.
  spec has_run_out = result is none and not may_end_early(history) and not is_damaged(history)
  claim if has_run_out {
    every remedy in remedies {
      has_it = remedy == :cold_water or history.intake.supplies.has(remedy)
      not (has_it and is_safe(history, remedy) and is_worth_a_go(history, remedy))
    }
  }

  claim if has_run_out {
    has_dried(history.log)
      and not history.lost_spill_since_dry_check()
      and not history.judged_spot_since_dry_check()
      and every part in history.parts() {
        history.status(part) is :showing | :unsure_when_dry | :gone
      }
  }

  wishes(history).first_where(next => hazard(history, next) is none)
}

pub fn wishes(history: History) -> List<Treatment> {
  rinse: List<Treatment> = if history.unrinsed().is_empty() { [] } else { [:rinse] }
  if is_bleach_stuck(history) { return [] }
  if history.is_stopped { return rinse }
  if is_too_fragile(history) {
    return if history.lost_spill_since_dry_check() { rinse + ways_to_dry(history) } else { rinse }
  }

  if history.log.is_empty() and history.intake.tried.is_empty() { return [:blot] }

  remedy = best_remedy(history) else {
    return if needs_dry_check(history) { rinse + ways_to_dry(history) } else { rinse }
  }

  // Whatever the person has tried comes out first, since it may be harming the cloth.
  is_first = history.intake.tried.any(tried => history.is_on_cloth(tried)) and not remedy.is_rinse()
  if is_first { rinse + [remedy] } else { [remedy] + rinse }
}

// The hair dryer is heat, so the air is there to fall back on.
fn ways_to_dry(history: History) -> List<Treatment> {
  if wants_hair_dryer(history) { [:hair_dryer, :air_dry] } else { [:air_dry] }
}

pub fn wants_hair_dryer(history: History) -> Bool {
  is_at_hand(history, :hair_dryer) and history.may_be_damp()
}

pub fn is_bleach_stuck(history: History) -> Bool {
  history.is_on_cloth(:chlorine_bleach)
    and not history.lacks_details()
    and hazard(history, :rinse) is not none
}

pub fn is_too_fragile(history: History) -> Bool {
  history.failed_patches().size >= max_failed_patches
}

// The parts are taken from the surface down, since wax and grease shield what's under them.
pub fn best_remedy(history: History) -> Treatment? {
  claim if result is some(best) {
    remedies.has(best) and is_ready(history, best) and has_fit_target(history, best)
  }

  claim if result is none and not needs_dry_check(history) {
    every remedy in remedies {
      not (is_at_hand(history, remedy)
        and is_safe(history, remedy)
        and is_worth_a_go(history, remedy))
    }
  }

  // This only restates the loop. `same_remedy`, in hair_dryer_proof.stet, can't be proved without
  // it.
  claim result
    == match history.outstanding().first_where(part => remedy_for(history, part) is not none) {
      some(part) => remedy_for(history, part)
      none => none
    }

  for part in history.outstanding() {
    if remedy_for(history, part) is some(remedy) { return remedy }
  }

  prove every remedy in remedies {
    if is_worth_a_go(history, remedy) and not needs_dry_check(history) {
      any part in history.outstanding() { could_help(history, remedy, part) }
    }
  }

  prove every remedy in remedies {
    every part in history.outstanding() {
      not (could_help(history, remedy, part) and is_ready(history, remedy))
    }
  }

  none
}

pub fn remedy_for(history: History, part: Part) -> Treatment? {
  ready = remedies.filter(remedy => could_help(history, remedy, part) and is_ready(history, remedy))

  // A product that has already been tried gets a proper go, but only after the others.
  untried =
    ready.first_where(remedy => not (remedy.is_product() and history.intake.tried.has(remedy)))
  if ready.is_empty() { none } else { untried else ready[0] }
}

pub fn could_help(history: History, remedy: Treatment, part: Part) -> Bool {
  is_for(history, remedy, part) and not is_spent(history, remedy, part)
}

// Whether a step of this remedy would be for this part, given the last answer about it.
pub fn is_for(history: History, remedy: Treatment, part: Part) -> Bool {
  claim result
    == (lifts(remedy, part)
      and not was_last_seen_gone(history.log, part)
      and is_gentle_enough(history.log, remedy, part))

  lifts(remedy, part) and match history.status(part) {
    :showing => true
    :unsure | :unsure_when_dry => remedy.is_gentle() and history.finished_goes(remedy) == 0
    :looks_gone | :gone => false
  }
}

pub fn is_spent(history: History, remedy: Treatment, part: Part) -> Bool {
  history.finished_goes(remedy) >= max_finished_goes or has_stalled(history.log, remedy, part)
}

fn has_stalled(log: [Entry], remedy: Treatment, part: Part) -> Bool {
  claim result == has_done_all_it_can(log, remedy, part)

  for at, entry in log {
    if entry.treatment != remedy { continue }
    trace = entry.trace_of(part) else continue
    if trace == :same { return true }
    if log[at + 1..].first_where(later => later.is_dry_check()) is some(check)
        and check.trace_of(part) == :same {
      return true
    }
  }

  false
}

pub fn is_at_hand(history: History, remedy: Treatment) -> Bool {
  remedy == :cold_water or history.intake.supplies.has(remedy)
}

pub fn is_ready(history: History, remedy: Treatment) -> Bool {
  if not is_at_hand(history, remedy) { return false }
  obstacle = hazard(history, remedy) else return true
  obstacle == :unrinsed and hazard(history, :rinse) is none
}

// The remedies at hand that could help, but for the parts that they would set. `hazard` reports
// those after anything lasting, and before an unknown mark, dampness or a rinse.
pub fn waiting_remedies(history: History) -> List<Treatment> {
  if is_too_fragile(history) { return [] }
  remedies.filter(remedy => {
    is_at_hand(history, remedy)
      and history.parts().any(part => could_help(history, remedy, part))
      and hazard(history, remedy) is some(:would_set(_))
  })
}

pub fn needs_dry_check(history: History) -> Bool {
  history.may_be_damp()
    or history.lost_spill_since_dry_check()
    or history.judged_spot_since_dry_check()
    or history.parts().any(part => history.status(part) is :unsure | :looks_gone)
}
