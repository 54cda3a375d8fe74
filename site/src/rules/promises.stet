// The three rules of SPEC.md, as the claims use them. They're written straight over the history,
// and share none of the code that works out statuses and residues, so a slip there is caught.
import ./fiber_table { ban }
import ./history { Entry, History, Outcome }
import ./stains { Part, parts_in }
import ./treatments { Treatment }

pub spec fn keeps_promises(history: History, next: Treatment) -> Bool {
  is_described(history)
    and suits_every_fiber(history, next)
    and is_rinsed_for(history, next)
    and is_safe_from_heat(history, next)
    and not (next.is_hot and leaves_unknown_mark(history.log))
}

// With no fiber or no spill, a promise about every one of them would hold of any advice.
pub spec fn is_described(history: History) -> Bool {
  history.intake.garment.fibers.size > 0 and history.intake.spills.size > 0
}

// No step uses a treatment that the table forbids for any fiber in the garment.
pub spec fn suits_every_fiber(history: History, next: Treatment) -> Bool {
  every fiber in history.intake.garment.fibers { ban(next, fiber) is none }
}

// A rinse always separates two different cleaning products, counting those that the person tried.
pub spec fn is_rinsed_for(history: History, next: Treatment) -> Bool {
  log = history.log
  every tried in history.intake.tried {
    if would_mix(tried, next) { was_rinsed_since_ticked(log, tried) }
  }
    and every at in 0..log.size {
      if would_mix(log[at].treatment, next) { has_rinse_from(log, at + 1) }
    }
}

pub spec fn would_mix(first: Treatment, second: Treatment) -> Bool {
  first.is_product() and second.is_product() and first != second
}

pub spec fn was_rinsed_since_ticked(log: [Entry], tried: Treatment) -> Bool {
  has_rinse_from(log, 0) and every at in 0..log.size {
    if log[at].tried_after.has(tried) { has_rinse_from(log, at + 1) }
  }
}

pub spec fn has_rinse_from(log: [Entry], start: Int) -> Bool {
  any at in 0..log.size {
    at >= start and log[at].treatment is :rinse | :cold_water and log[at].outcome is :done(_)
  }
}

// Heat is never advised while a part of the stain that heat would set may remain.
pub spec fn is_safe_from_heat(history: History, next: Treatment) -> Bool {
  every spill in history.intake.spills {
    every part in parts_in(spill) {
      if next.is_hot and part.is_set_by_heat { was_last_seen_gone_when_dry(history.log, part) }
    }
  }
}

// Something has raised a doubt about another mark, and no dry check since has said "No".
pub spec fn leaves_unknown_mark(log: [Entry]) -> Bool {
  any at in 0..log.size {
    (log[at].other_mark is some(:yes | :unsure) or log[at].is_spill_removed_after)
      and every later in at + 1..log.size { not reports_no_other_mark(log[later]) }
  }
}

pub spec fn reports_no_other_mark(entry: Entry) -> Bool {
  entry.treatment is :air_dry | :hair_dryer
    and entry.outcome is :done(_)
    and entry.other_mark is none | some(:no)
}

pub spec fn was_last_seen_gone_when_dry(log: [Entry], part: Part) -> Bool {
  any at in 0..log.size {
    log[at].treatment is :air_dry | :hair_dryer
      and reports_gone(log[at].outcome, part)
      and every later in at + 1..log.size { not reports_on(log[later].outcome, part) }
      and every since in at..log.size { not log[since].spilled_after.has(part) }
  }
}

pub spec fn reports_on(outcome: Outcome, part: Part) -> Bool {
  outcome is :done(findings) and any finding in findings { finding.part == part }
}

pub spec fn reports_gone(outcome: Outcome, part: Part) -> Bool {
  reports_on(outcome, part) and outcome is :done(findings) and every finding in findings {
    if finding.part == part { finding.trace == :gone }
  }
}
