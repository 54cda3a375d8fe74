// How the advice ends: with washing directions, or with a note for a cleaner.
import ./history { History }
import ./planner { could_help, is_at_hand, is_bleach_stuck, is_too_fragile, may_end_early }
import ./precautions {
  can_be_rinsed, has_fit_target, holds_bleach_for_good, is_rinsed_clean, is_safe,
}
import ./promises { has_rinse_from, is_described, leaves_unknown_mark }
import ./safety { hazard }
import ./treatments { Treatment, supplies }

pub type Referral = not_washable | unrinsed_bleach | too_fragile | stopped | nothing_left
pub type Ending = wash | may_be_out | cleaner(Referral) | lacks_details

// Every part has been seen gone from dry cloth, and no other mark may remain.
spec fn is_all_gone(history: History) -> Bool {
  not leaves_unknown_mark(history.log)
    and every part in history.parts() { history.status(part) == :gone }
}

// Something may remain, but only parts that were last answered "Can’t tell" at a dry check.
spec fn is_only_in_doubt(history: History) -> Bool {
  not is_all_gone(history)
    and not leaves_unknown_mark(history.log)
    and every part in history.parts() { history.status(part) is :gone | :unsure_when_dry }
}

pub fn ending(history: History) -> Ending {
  // The page only calls a stain out when it's all gone, and bleach that can't be rinsed comes
  // first.
  claim (result is :wash | :cleaner(:not_washable))
    == (is_described(history) and is_all_gone(history) and not holds_bleach_for_good(history))
  claim (result == :cleaner(:unrinsed_bleach)) == holds_bleach_for_good(history)
  claim (result == :lacks_details) == not is_described(history)

  // It may be out when only doubt on dry cloth is left, and the work has run out by itself.
  claim (result == :may_be_out)
    == (is_described(history)
      and is_only_in_doubt(history)
      and laundry(history) is not none
      and not may_end_early(history))

  // Without this, the first claim needs a long search.
  prove history.is_out() == is_all_gone(history)

  if history.lacks_details() { return :lacks_details }
  if is_bleach_stuck(history) { return :cleaner(:unrinsed_bleach) }
  if history.is_out() {
    return if laundry(history) is none { :cleaner(:not_washable) } else { :wash }
  }

  if is_too_fragile(history) { return :cleaner(:too_fragile) }
  if history.is_stopped { return :cleaner(:stopped) }
  is_in_doubt = history.may_remain().all(part => history.status(part) == :unsure_when_dry)
    and not history.may_have_unknown_mark()
  if is_in_doubt and laundry(history) is not none { :may_be_out } else { :cleaner(:nothing_left) }
}

pub data Laundry {
  wash: Treatment,
  may_tumble_dry: Bool,
  may_iron: Bool,
  needs_patch_test: Bool = false,
}

// How to wash the garment as it is now, stain or no stain. Returns none if it can't be done at
// home.
pub fn laundry(history: History) -> Laundry? {
  claim if result is some(plan) {
    plan.wash is :hand_wash | :cold_wash | :warm_wash
      and is_safe(history, plan.wash)
      and (if plan.may_tumble_dry { is_safe(history, :tumble_dry) })
      and (if plan.may_iron { is_safe(history, :iron) })
  }

  // The wash that's offered beside a cleaner's note is cold, and nothing hot follows it.
  claim if result is some(plan) and (plan.wash.is_hot or plan.may_tumble_dry or plan.may_iron) {
    is_all_gone(history)
  }

  // With no label to go by, water is tested first unless it has passed in a finished step.
  claim if result is some(plan) {
    plan.needs_patch_test
      == (history.intake.garment.care == :no_label and not has_rinse_from(history.log, 0))
  }

  // A washable garment isn't refused a wash without a reason.
  claim if result is none and history.intake.garment.care.is_washable() {
    not (can_be_rinsed(history)
      and is_rinsed_clean(history)
      and history.failed_patches().is_empty())
  }

  if is_too_fragile(history) { return none }
  wash = try [Treatment.warm_wash, :cold_wash, :hand_wash].first_where(wash => suits(history, wash))
  Laundry {
    wash,
    may_tumble_dry: suits(history, :tumble_dry),
    may_iron: suits(history, :iron),
    needs_patch_test: history.intake.garment.care == :no_label and not history.has_water_passed(),
  }
}

// Heat doesn't set wax or grit, but it would spread them, so here it waits for every part.
fn suits(history: History, next: Treatment) -> Bool {
  hazard(history, next) is none and (not next.is_hot or history.is_out())
}

// The supplies that aren't at hand, any one of which would let the work go on.
pub fn worth_fetching(history: History) -> List<Treatment> {
  claim every supply in result { is_safe(history, supply) and has_fit_target(history, supply) }
  claim not result.has(:hair_dryer)
  claim if holds_bleach_for_good(history) or ending(history) == :may_be_out { result.is_empty() }

  if ending(history) != :cleaner(:nothing_left) { return [] }
  supplies.filter(supply => {
    not is_at_hand(history, supply)
      and hazard(history, supply) is none
      and history.parts().any(part => could_help(history, supply, part))
  })
}
