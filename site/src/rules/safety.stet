// Decides whether a treatment may come next. All of the page's advice goes through `hazard`.
import ./fiber_table { first_ban }
import ./garments { Garment }
import ./history { History }
import ./precautions { can_be_rinsed, changed_a_patch, is_rinsed_clean, is_safe, obeys_label }
import ./promises { is_described, is_rinsed_for }
import ./stains { Part }
import ./treatments { Treatment, remedies, sets }

pub type Hazard =
  | lacks_details
  | harms_fiber(Text)
  | against_label
  | bleaches_color
  | failed_patch
  | water_failed_patch
  | iron_failed_patch
  | reacts_with_chlorine
  | would_set(Part)
  | unknown_mark
  | damp
  | unrinsed

// Lasting hazards are reported first, so `:unrinsed` means that a rinse is all that's in the way.
pub fn hazard(history: History, next: Treatment) -> Hazard? {
  claim if result is none { is_safe(history, next) }

  // The gentlest rinse and wash aren't refused without a reason.
  claim if next == :rinse { (result is none) == can_be_rinsed(history) }
  claim if next == :hand_wash and history.intake.garment.care.is_washable() {
    if can_be_rinsed(history) and is_rinsed_clean(history) { result is none | some(:failed_patch) }
  }

  // Nor is any other step.
  claim if next is :blot | :air_dry
      and is_described(history)
      and not changed_a_patch(history, next) {
    result is none
  }

  claim if remedies.has(next) and is_safe(history, next) and not history.may_be_damp() {
    result is none
  }

  claim if next == :hair_dryer and is_safe(history, next) { result is none }

  // "What not to reach for" passes these two reasons on, so each is only given when it's true.
  claim if result == :unrinsed { not history.unrinsed().is_empty() }
  claim if result == :failed_patch { history.failed_patches().has(next) }

  intake = history.intake
  if history.lacks_details() { return :lacks_details }
  if first_ban(next, intake.garment.fibers) is some(harm) { return :harms_fiber(harm) }
  if not label_allows(intake.garment, next) { return :against_label }
  if next == :peroxide and intake.garment.shade != :white { return :bleaches_color }
  if history.has_failed_patch(next) { return :failed_patch }
  if next.is_wet() and runs_in_water(history) { return :water_failed_patch }
  if next is :hair_dryer | :tumble_dry and history.has_failed_patch(:iron) {
    return :iron_failed_patch
  }

  if next.reacts_with_chlorine() and intake.tried.has(:chlorine_bleach) {
    return :reacts_with_chlorine
  }

  if history.parts().first_where(part => could_set(history, next, part)) is some(part) {
    return :would_set(part)
  }

  if next.is_hot and history.may_have_unknown_mark() { return :unknown_mark }
  if next.needs_dry_cloth() and history.may_be_damp() { return :damp }
  if needs_rinse(history, next) { return :unrinsed }
  none
}

fn label_allows(garment: Garment, next: Treatment) -> Bool {
  claim if result { obeys_label(garment, next) }

  (care, warnings) = (garment.care, garment.warnings)
  match next {
    :blot | :ice | :cornstarch | :air_dry => true
    :peroxide | :oxygen_bleach | :chlorine_bleach =>
      care.is_washable() and not warnings.has(:no_bleach)
    :iron => care is not :dry_clean_only | :no_label and not warnings.has(:no_iron)
    :hair_dryer => care is not :dry_clean_only | :no_label
      and not warnings.has(:no_iron)
      and not warnings.has(:no_tumble)
    :hand_wash => care.is_washable() or (care == :no_label and is_sturdy(garment))
    :cold_wash => care is :machine_warm | :machine_cold
    :warm_wash | :hot_water => care == :machine_warm
    :tumble_dry => care is :machine_warm | :machine_cold and not warnings.has(:no_tumble)
    else => care != :dry_clean_only
  }
}

fn is_sturdy(garment: Garment) -> Bool { first_ban(:cold_wash, garment.fibers) is none }

fn runs_in_water(history: History) -> Bool {
  history.has_failed_patch(:cold_water) or history.has_failed_patch(:rinse)
}

// Heat waits for the dry check. A product only waits until the part looks gone, or else the cloth
// would have to be dried between most steps.
pub fn could_set(history: History, next: Treatment, part: Part) -> Bool {
  sets(next, part) and match history.status(part) {
    :showing | :unsure | :unsure_when_dry => true
    :looks_gone => next.is_hot
    :gone => false
  }
}

// Heat needs a rinse too, since it bakes a product in, and some products burn.
fn needs_rinse(history: History, next: Treatment) -> Bool {
  claim if not result { is_rinsed_for(history, next) }
  claim if not result and next is :iron | :hair_dryer | :tumble_dry { is_rinsed_clean(history) }

  (next.is_product() or next.is_hot) and history.unrinsed().any(product => product != next)
}
