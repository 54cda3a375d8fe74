// All that's known about one stain: what the person said at first, and how each step went.
import json { Json }
import ./garments { Garment }
import ./precautions {
  changed_a_patch, has_dried, has_dry_check_from, was_last_seen_gone, was_last_unclear,
  was_last_unclear_when_dry,
}
import ./promises {
  has_rinse_from, leaves_unknown_mark, reports_gone, reports_on, was_last_seen_gone_when_dry,
  was_rinsed_since_ticked,
}
import ./stains { Part, Spill, parts_in, parts_of }
import ./treatments { Treatment }

pub data Intake is Json {
  spills: List<Spill> = [],
  garment: Garment = Garment {},
  tried: List<Treatment> = [],
  // The form lists every changed patch here. A history lists only those that aren't in its log.
  failed_patches: List<Treatment> = [],
  supplies: List<Treatment> = [],
}

// What someone sees of the spot, or of one part of it, after a step. A dry check compares it with
// the last dry check, or else with the original stain.
pub table Trace | label: Str {
  gone          | "Gone"
  fainter       | "Fainter"
  same          | "No change"
  unsure        | "Can’t tell"
}

pub Trace is Json

pub data Finding is Json { part: Part, trace: Trace }

// One answer for the whole spot. The step's findings have it for each part, except for those
// that were asked about by name, which have their own.
pub data Spot is Json { trace: Trace, named: List<Part> = [] }

// A dry check's answer about any mark besides the parts that it lists.
pub table OtherMark | label: Str {
  no                | "No"
  yes               | "Yes"
  unsure            | "Can’t tell"
}

pub OtherMark is Json

// An abandoned step touched the garment, but was left before it had a result.
pub type Outcome = done(List<Finding>) | patch_changed | abandoned
pub Outcome is Json

pub data Entry is Json {
  treatment: Treatment,
  outcome: Outcome,
  // A step that was answered part by part has none.
  spot: Spot? = none,
  // Only a dry check has this. One that was saved before the page asked it counts as a "No".
  other_mark: OtherMark? = none,
  // The person has since unticked this step's changed patch, so it rules nothing out.
  is_patch_excused: Bool = false,
  // What was added to the details between this step and the next. The page can't know when those
  // things reached the cloth, so it takes them to have come after this step.
  spilled_after: List<Part> = [],
  tried_after: List<Treatment> = [],
  // A spill was taken out of the details before the next step, though it may have left a mark.
  is_spill_removed_after: Bool = false,
  // The details that this step was proposed under, if they were edited before the next.
  earlier_intake: Intake? = none,
}

// `is_stopped` means that the person has chosen to try nothing more.
pub data History is Json { intake: Intake, log: List<Entry> = [], is_stopped: Bool = false }

// Wet cloth hides grease and sugar, so a part only looks gone until it's been checked when dry.
pub table Status  | label: Str {
  showing         | "still there"
  unsure          | "may remain"
  unsure_when_dry | "may remain"
  looks_gone      | "looks gone"
  gone            | "gone"
}

pub fn Status.is_unsure(self) -> Bool { self is :unsure | :unsure_when_dry }

pub fn Entry.trace_of(self, part: Part) -> Trace? {
  claim if result is some(trace) {
    @outcome is :done(seen) and seen.has(Finding { part, trace })
  }

  // No finding is dropped, and none that says a part may remain is outweighed by a "gone".
  claim (result is not none) == reports_on(@outcome, part)
  claim (result == :gone) == reports_gone(@outcome, part)

  :done(findings) = @outcome else return none
  remaining = findings.first_where(finding => finding.part == part and finding.trace != :gone)
  if remaining is some(found) { return found.trace }
  findings.first_where(finding => finding.part == part)?.trace
}

// A rinse that stopped at the test patch has cleared nothing.
pub fn Entry.is_full_rinse(self) -> Bool { @treatment.is_rinse() and @outcome is :done(_) }

pub fn Entry.is_dry_check(self) -> Bool { @treatment.is_drying() and @outcome is :done(_) }

pub fn Entry.has_failed_patch(self) -> Bool { @outcome is :patch_changed and not @is_patch_excused }

// The form refuses this, but saved text can come from another version of the page, or be damaged.
pub fn History.lacks_details(self) -> Bool {
  @intake.spills.is_empty() or @intake.garment.fibers.is_empty()
}

pub fn History.parts(self) -> List<Part> {
  claim every part: Part {
    result.has(part) == any spill in @intake.spills { parts_in(spill).has(part) }
  }

  parts_of(@intake.spills)
}

pub fn History.status(self, part: Part) -> Status {
  claim (result == :gone) == was_last_seen_gone_when_dry(@log, part)
  claim (result is :gone | :looks_gone) == was_last_seen_gone(@log, part)
  claim result.is_unsure() == was_last_unclear(@log, part)
  claim (result == :unsure_when_dry) == was_last_unclear_when_dry(@log, part)

  latest = @log.last_where(
    entry => entry.spilled_after.has(part) or entry.trace_of(part) is not none
  ) else return :showing
  if latest.spilled_after.has(part) { return :showing }
  is_dry = latest.treatment.is_drying()
  match latest.trace_of(part) {
    some(:gone) => if is_dry { :gone } else { :looks_gone }
    some(:unsure) => if is_dry { :unsure_when_dry } else { :unsure }
    else => :showing
  }
}

pub fn History.showing(self) -> List<Part> { @parts().filter(part => @status(part) == :showing) }

// The parts that don't even look gone.
pub fn History.outstanding(self) -> List<Part> {
  @parts().filter(part => @status(part) is not :looks_gone | :gone)
}

pub fn History.may_remain(self) -> List<Part> { @parts().filter(part => @status(part) != :gone) }

pub fn History.may_have_unknown_mark(self) -> Bool {
  claim result == leaves_unknown_mark(@log)

  for entry in reverse @log {
    if entry.is_spill_removed_after or entry.other_mark is some(:yes | :unsure) { return true }
    if entry.is_dry_check() { return false }
  }

  false
}

pub fn History.lost_spill_since_dry_check(self) -> Bool {
  claim result == any at in 0..@log.size {
    @log[at].is_spill_removed_after and not has_dry_check_from(@log, at + 1)
  }

  latest =
    @log.last_where(entry => entry.is_spill_removed_after or entry.is_dry_check()) else return false
  latest.is_spill_removed_after
}

pub fn History.judged_spot_since_dry_check(self) -> Bool {
  claim result == any at in 0..@log.size {
    @log[at].spot is not none and not has_dry_check_from(@log, at)
  }

  latest =
    @log.last_where(entry => entry.spot is not none or entry.is_dry_check()) else return false
  not latest.is_dry_check()
}

pub fn History.was_last_answered_by_part(self) -> Bool {
  latest =
    @log.last_where(entry => entry.outcome is :done(seen) and not seen.is_empty()) else return false
  latest.spot is none
}

pub fn History.is_out(self) -> Bool { @may_remain().is_empty() and not @may_have_unknown_mark() }

// Whether a product has touched the garment, if only at the test patch, since the last rinse.
// Whatever the person tried is taken to be unrinsed when they tick it.
pub fn History.is_on_cloth(self, product: Treatment) -> Bool {
  spec is_from_before = @intake.tried.has(product) and not was_rinsed_since_ticked(@log, product)
  spec is_from_a_step = any at in 0..@log.size {
    @log[at].treatment == product and not has_rinse_from(@log, at + 1)
  }

  claim result == (product.is_product() and (is_from_before or is_from_a_step))

  if not product.is_product() { return false }
  for entry in reverse @log {
    if @intake.tried.has(product) and entry.tried_after.has(product) { return true }
    if entry.treatment == product { return true }
    if entry.is_full_rinse() { return false }
  }

  @intake.tried.has(product)
}

pub fn History.unrinsed(self) -> List<Treatment> {
  Treatment.all.filter(product => @is_on_cloth(product))
}

pub fn History.may_be_damp(self) -> Bool {
  // It's damp exactly if something wet was used or ticked, with no dry check since.
  spec is_from_before =
    @intake.tried.any(tried => tried.is_wet()) and not has_dry_check_from(@log, 0)
  spec is_from_a_tick = any at in 0..@log.size {
    @intake.tried.any(tried => tried.is_wet() and @log[at].tried_after.has(tried))
      and not has_dry_check_from(@log, at + 1)
  }

  claim result == (is_from_before or is_from_a_tick or not has_dried(@log))

  for entry in reverse @log {
    if @intake.tried.any(tried => tried.is_wet() and entry.tried_after.has(tried)) { return true }
    if entry.treatment.is_wet() { return true }
    if entry.is_dry_check() { return false }
  }

  @intake.tried.any(treatment => treatment.is_wet())
}

pub fn History.has_failed_patch(self, treatment: Treatment) -> Bool {
  claim result == changed_a_patch(self, treatment)

  @intake.failed_patches.has(treatment)
    or @log.any(entry => entry.treatment == treatment and entry.has_failed_patch())
}

pub fn History.has_water_passed(self) -> Bool { @log.any(entry => entry.is_full_rinse()) }

pub fn History.failed_patches(self) -> List<Treatment> {
  claim every treatment: Treatment { result.has(treatment) == changed_a_patch(self, treatment) }

  Treatment.all.filter(treatment => @has_failed_patch(treatment))
}

// This counts the steps that were left halfway, or stopped at their patch, too.
pub fn History.times_begun(self, treatment: Treatment) -> Size {
  @log.count(entry => entry.treatment == treatment)
}

pub fn History.finished_goes(self, remedy: Treatment) -> Size {
  @log.count(entry => entry.treatment == remedy and entry.outcome is :done(_))
}
