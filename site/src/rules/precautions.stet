// The further rules of README.md, as the claims use them. Like the promises, they're written
// straight over the history, and share none of the safety check's code.
import ./fiber_table { ban }
import ./garments { Garment }
import ./history { Entry, History }
import ./promises {
  has_rinse_from, is_described, keeps_promises, reports_gone, reports_on, was_rinsed_since_ticked,
}
import ./stains { Part, parts_in }
import ./treatments { Treatment, lifts, sets }

// What's claimed of everything that the page advises.
pub spec fn is_safe(history: History, next: Treatment) -> Bool {
  keeps_promises(history, next)
    and respects_patches(history, next)
    and sets_nothing(history, next)
    and is_safe_after_chlorine(history, next)
    and obeys_label(history.intake.garment, next)
    and (if next == :peroxide { history.intake.garment.shade == :white })
    and (if next is :iron | :hair_dryer | :tumble_dry { is_rinsed_clean(history) })
    and (if next is :cornstarch | :iron { has_dried(history.log) })
}

// Nothing is used again after it has changed a test patch, nothing wet after water has, and neither
// dryer after the iron has.
pub spec fn respects_patches(history: History, next: Treatment) -> Bool {
  not changed_a_patch(history, next)
    and not (next.is_wet() and water_changed_a_patch(history))
    and not (next is :hair_dryer | :tumble_dry and changed_a_patch(history, :iron))
}

pub spec fn water_changed_a_patch(history: History) -> Bool {
  changed_a_patch(history, :cold_water) or changed_a_patch(history, :rinse)
}

pub spec fn changed_a_patch(history: History, treatment: Treatment) -> Bool {
  history.intake.failed_patches.has(treatment) or any entry in history.log {
    entry.treatment == treatment and entry.outcome == :patch_changed and not entry.is_patch_excused
  }
}

// Nothing fixes a part in place, unless that part at least looks gone.
pub spec fn sets_nothing(history: History, next: Treatment) -> Bool {
  every spill in history.intake.spills {
    every part in parts_in(spill) {
      if sets(next, part) { was_last_seen_gone(history.log, part) }
    }
  }
}

pub spec fn was_last_seen_gone(log: [Entry], part: Part) -> Bool {
  any at in 0..log.size {
    reports_gone(log[at].outcome, part)
      and every later in at + 1..log.size { not reports_on(log[later].outcome, part) }
      and every since in at..log.size { not log[since].spilled_after.has(part) }
  }
}

// The last word on this part was "Can’t tell", and no more of it has been spilled since.
pub spec fn was_last_unclear(log: [Entry], part: Part) -> Bool {
  any at in 0..log.size {
    log[at].trace_of(part) == :unsure
      and every later in at + 1..log.size { not reports_on(log[later].outcome, part) }
      and every since in at..log.size { not log[since].spilled_after.has(part) }
  }
}

pub spec fn was_last_unclear_when_dry(log: [Entry], part: Part) -> Bool {
  any at in 0..log.size {
    log[at].treatment is :air_dry | :hair_dryer
      and log[at].trace_of(part) == :unsure
      and every later in at + 1..log.size { not reports_on(log[later].outcome, part) }
      and every since in at..log.size { not log[since].spilled_after.has(part) }
  }
}

// A part that was last unclear only gets a gentle remedy that has had no finished go.
pub spec fn is_gentle_enough(log: [Entry], remedy: Treatment, part: Part) -> Bool {
  not was_last_unclear(log, part)
    or (remedy is :cold_water | :dish_soap | :enzyme | :glycerin and every entry in log {
      not (entry.treatment == remedy and entry.outcome is :done(_))
    })
}

// A remedy has a part to work on, which isn't gone and for which it's gentle enough.
pub spec fn has_fit_target(history: History, remedy: Treatment) -> Bool {
  any part in history.parts() {
    lifts(remedy, part)
      and not was_last_seen_gone(history.log, part)
      and is_gentle_enough(history.log, remedy, part)
  }
}

// Nobody is told to make a poisonous gas.
pub spec fn is_safe_after_chlorine(history: History, next: Treatment) -> Bool {
  if history.intake.tried.has(:chlorine_bleach) {
    next is not :ammonia | :vinegar | :alcohol | :acetone | :peroxide | :oxygen_bleach
  } else {
    true
  }
}

// What each line of a care label rules out.
pub spec fn obeys_label(garment: Garment, next: Treatment) -> Bool {
  is_bleach = next is :peroxide | :oxygen_bleach | :chlorine_bleach
  is_machine = next is :cold_wash | :warm_wash | :tumble_dry
  is_delicate = any fiber in garment.fibers { ban(:cold_wash, fiber) is not none }
  is_ruled_out = match garment.care {
    :machine_warm => false
    :machine_cold => next.is_wet() and next.is_hot
    :hand_wash => is_machine
    :dry_clean => is_machine or is_bleach or next == :hand_wash
    :dry_clean_only => next.is_wet() or next.is_hot
    :no_label => is_machine or is_bleach or next.is_hot or (next == :hand_wash and is_delicate)
  }

  not is_ruled_out and every warning in garment.warnings {
    match warning {
      :no_bleach => not is_bleach
      :no_tumble => next is not :tumble_dry | :hair_dryer
      :no_iron => next is not :iron | :hair_dryer
    }
  }
}

// No fiber, warning or changed patch rules out the iron or the tumble dryer. Any two changed
// patches rule out both.
pub spec fn can_take_dry_heat(history: History) -> Bool {
  garment = history.intake.garment
  garment.fibers.all(fiber => ban(:iron, fiber) is none and ban(:tumble_dry, fiber) is none)
    and not garment.warnings.has(:no_iron)
    and not garment.warnings.has(:no_tumble)
    and not changed_a_patch(history, :iron)
    and history.failed_patches().size < 2
}

// A rinse has followed every product.
pub spec fn is_rinsed_clean(history: History) -> Bool {
  log = history.log
  every tried in history.intake.tried {
    if tried.is_product() { was_rinsed_since_ticked(log, tried) }
  }
    and every at in 0..log.size {
      if log[at].treatment.is_product() { has_rinse_from(log, at + 1) }
    }
}

// Drying has followed every wet step, even one that wasn't finished.
pub spec fn has_dried(log: [Entry]) -> Bool {
  every at in 0..log.size {
    if log[at].treatment.is_wet() { has_dry_check_from(log, at + 1) }
  }
}

pub spec fn has_dry_check_from(log: [Entry], start: Int) -> Bool {
  any at in 0..log.size {
    at >= start and log[at].treatment is :air_dry | :hair_dryer and log[at].outcome is :done(_)
  }
}

pub spec fn can_be_rinsed(history: History) -> Bool {
  garment = history.intake.garment
  is_described(history)
    and not garment.fibers.has(:leather)
    and garment.care != :dry_clean_only
    and not water_changed_a_patch(history)
}

pub spec fn holds_bleach_for_good(history: History) -> Bool {
  is_described(history) and history.is_on_cloth(:chlorine_bleach) and not can_be_rinsed(history)
}
