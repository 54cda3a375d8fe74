// The hair dryer changes how the cloth is dried, and nothing else. This file is only proof.
import ./endings { ending, laundry }
import ./history { Entry, History }
import ./planner {
  best_remedy, could_help, is_bleach_stuck, is_ready, is_spent, is_too_fragile, needs_dry_check,
  remedy_for, wishes, next_step,
}
import ./precautions { changed_a_patch }
import ./safety { could_set, hazard }
import ./stains { Part }
import ./treatments { Treatment, remedies }

spec fn is_same_step(one: Treatment?, other: Treatment?) -> Bool {
  one == other or (one is some(:air_dry | :hair_dryer) and other is some(:air_dry | :hair_dryer))
}

spec fn has_same_answers(one: Entry, other: Entry) -> Bool {
  is_same_step(one.treatment, other.treatment)
    and one.outcome == other.outcome
    and one.spot == other.spot
    and one.other_mark == other.other_mark
    and one.is_patch_excused == other.is_patch_excused
    and one.spilled_after == other.spilled_after
    and one.tried_after == other.tried_after
    and one.is_spill_removed_after == other.is_spill_removed_after
}

// A dry check has no patch test, so only damaged saved text says that one changed.
spec fn is_intact(history: History) -> Bool {
  not changed_a_patch(history, :air_dry) and not changed_a_patch(history, :hair_dryer)
}

// The same details and answers, whichever has a hair dryer, and whichever checks it was used for.
spec fn are_alike(one: History, other: History) -> Bool {
  is_intact(one)
    and is_intact(other)
    and one.is_stopped == other.is_stopped
    and one.intake.spills == other.intake.spills
    and one.intake.garment == other.intake.garment
    and one.intake.tried == other.intake.tried
    and one.intake.failed_patches == other.intake.failed_patches
    and (every supply in remedies {
      one.intake.supplies.has(supply) == other.intake.supplies.has(supply)
    })
    and one.log.size == other.log.size
    and every at in 0..one.log.size { has_same_answers(one.log[at], other.log[at]) }
}

pub proof fn same_answers_give_same_step(one: History, other: History) {
  require are_alike(one, other)
  claim is_same_step(next_step(one), next_step(other))

  same_products(one, other)
  same_patches(one, other)
  same_dampness(one, other)
  same_doubts(one, other)
  prove every next: Treatment { hazard(one, next) == hazard(other, next) } by {
    same_hazard(one, other, next)
  }

  same_remedy(one, other)

  // The hair dryer never brings a check that the air wouldn't have.
  prove if hazard(one, :hair_dryer) is none { hazard(one, :air_dry) is none }
  same_choice(one, other)
}

pub proof fn same_answers_give_same_ending(one: History, other: History) {
  require are_alike(one, other)
  claim laundry(one) == laundry(other)
  claim ending(one) == ending(other)

  same_parts(one, other)
  same_products(one, other)
  same_patches(one, other)
  same_doubts(one, other)
  prove every next: Treatment { hazard(one, next) == hazard(other, next) } by {
    same_hazard(one, other, next)
  }

  prove one.is_out() == other.is_out()
}

// Given the same facts, the planner's wishes differ only by a hair dryer just before the air.
proof fn same_choice(one: History, other: History) {
  require every next: Treatment { hazard(one, next) == hazard(other, next) }
  require if hazard(one, :hair_dryer) is none { hazard(one, :air_dry) is none }
  require one.unrinsed() == other.unrinsed()
  require every product: Treatment { one.is_on_cloth(product) == other.is_on_cloth(product) }
  require one.is_stopped == other.is_stopped and one.intake.tried == other.intake.tried
  require one.log.size == other.log.size
  require one.lost_spill_since_dry_check() == other.lost_spill_since_dry_check()
  require is_bleach_stuck(one) == is_bleach_stuck(other)
  require is_too_fragile(one) == is_too_fragile(other)
  require needs_dry_check(one) == needs_dry_check(other)
  require best_remedy(one) == best_remedy(other)
  claim is_same_step(next_step(one), next_step(other))

  spec plain: List<Treatment> = if one.unrinsed().is_empty() {
    [:air_dry]
  } else {
    [:rinse, :air_dry]
  }

  spec blown: List<Treatment> = if one.unrinsed().is_empty() {
    [:hair_dryer, :air_dry]
  } else {
    [:rinse, :hair_dryer, :air_dry]
  }

  prove wishes(one) == wishes(other)
    or (wishes(one) == plain and wishes(other) == blown)
    or (wishes(one) == blown and wishes(other) == plain)
  prove next_step(one) == wishes(one).first_where(next => hazard(one, next) is none)
  prove next_step(other) == wishes(other).first_where(next => hazard(one, next) is none)
  prove is_same_step(
    plain.first_where(next => hazard(one, next) is none),
    blown.first_where(next => hazard(one, next) is none),
  )
}

proof fn same_status(one: History, other: History, part: Part) {
  require are_alike(one, other)
  claim one.status(part) == other.status(part)
}

proof fn same_parts(one: History, other: History) {
  require are_alike(one, other)
  claim one.parts() == other.parts()
  claim every part: Part { one.status(part) == other.status(part) }
  claim one.outstanding() == other.outstanding()
  claim one.may_remain() == other.may_remain()

  prove every part: Part { one.status(part) == other.status(part) } by {
    same_status(one, other, part)
  }

  filter_same(
    one.parts(),
    part => one.status(part) is not :looks_gone | :gone,
    part => other.status(part) is not :looks_gone | :gone,
  )
}

proof fn same_products(one: History, other: History) {
  require are_alike(one, other)
  claim every product: Treatment { one.is_on_cloth(product) == other.is_on_cloth(product) }
  claim one.unrinsed() == other.unrinsed()
  claim one.has_water_passed() == other.has_water_passed()

  filter_same(
    Treatment.all,
    product => one.is_on_cloth(product),
    product => other.is_on_cloth(product),
  )
}

proof fn same_patches(one: History, other: History) {
  require are_alike(one, other)
  claim every step: Treatment { one.has_failed_patch(step) == other.has_failed_patch(step) }
  claim one.failed_patches() == other.failed_patches()

  filter_same(
    Treatment.all,
    step => one.has_failed_patch(step),
    step => other.has_failed_patch(step),
  )
}

proof fn same_dampness(one: History, other: History) {
  require are_alike(one, other)
  claim one.may_be_damp() == other.may_be_damp()
}

proof fn same_doubts(one: History, other: History) {
  require are_alike(one, other)
  claim one.may_have_unknown_mark() == other.may_have_unknown_mark()
  claim one.lost_spill_since_dry_check() == other.lost_spill_since_dry_check()
  claim one.judged_spot_since_dry_check() == other.judged_spot_since_dry_check()
}

proof fn same_hazard(one: History, other: History, next: Treatment) {
  require are_alike(one, other)
  claim hazard(one, next) == hazard(other, next)

  same_parts(one, other)
  same_products(one, other)
  same_patches(one, other)
  same_dampness(one, other)
  same_doubts(one, other)
  prove identical(one.intake.garment, other.intake.garment)
  prove every part: Part { could_set(one, next, part) == could_set(other, next, part) }
  prove one.parts().first_where(part => could_set(one, next, part))
    == other.parts().first_where(part => could_set(other, next, part))
}

proof fn same_spent(one: History, other: History, remedy: Treatment, part: Part) {
  require are_alike(one, other) and remedies.has(remedy)
  claim one.finished_goes(remedy) == other.finished_goes(remedy)
  claim is_spent(one, remedy, part) == is_spent(other, remedy, part)
}

proof fn same_help(one: History, other: History, remedy: Treatment, part: Part) {
  require are_alike(one, other) and remedies.has(remedy)
  claim could_help(one, remedy, part) == could_help(other, remedy, part)

  same_status(one, other, part)
  same_spent(one, other, remedy, part)
}

proof fn same_remedy_for(one: History, other: History, part: Part) {
  require are_alike(one, other)
  claim remedy_for(one, part) == remedy_for(other, part)

  prove every next: Treatment { hazard(one, next) == hazard(other, next) } by {
    same_hazard(one, other, next)
  }

  prove every remedy in remedies { is_ready(one, remedy) == is_ready(other, remedy) }
  prove every remedy in remedies {
    could_help(one, remedy, part) == could_help(other, remedy, part)
  } by {
    same_help(one, other, remedy, part)
  }

  filter_same(
    remedies,
    remedy => could_help(one, remedy, part) and is_ready(one, remedy),
    remedy => could_help(other, remedy, part) and is_ready(other, remedy),
  )
}

proof fn same_remedy(one: History, other: History) {
  require are_alike(one, other)
  claim best_remedy(one) == best_remedy(other)

  same_parts(one, other)
  prove every part: Part { remedy_for(one, part) == remedy_for(other, part) } by {
    same_remedy_for(one, other, part)
  }
}
