// Editing the details of a stain that's being worked on.
import ./history { Entry, History, Intake }
import ./promises { has_rinse_from }
import ./stains { Part, parts_in, parts_of }
import ./treatments { Treatment }

// The opening answers again, with every changed patch listed so that it can be unticked.
pub fn reopened(history: History) -> Intake {
  claim result.tried == history.intake.tried
  claim every treatment: Treatment {
    result.failed_patches.has(treatment) == history.has_failed_patch(treatment)
  }

  Intake { ..history.intake, failed_patches: history.failed_patches() }
}

// A list of the details, with this choice ticked or unticked.
pub fn toggled<T: Equal + Copy + Owned>(items: [T], item: T) -> List<T> {
  if items.has(item) { items.filter(other => other != item) } else { items + [item] }
}

pub fn drops_a_spill(before: Intake, after: Intake) -> Bool {
  before.spills.any(spill => not after.spills.has(spill))
}

// The same work, going on with the details as they've been edited.
pub fn edited(history: History, draft: Intake) -> History {
  // The details are the new ones, and no step or answer is lost.
  claim result.intake == Intake { ..draft, failed_patches: result.intake.failed_patches }
  claim result.log.size == history.log.size and result.is_stopped == history.is_stopped
  claim every at, entry in history.log {
    result.log[at].treatment == entry.treatment
      and result.log[at].outcome == entry.outcome
      and result.log[at].spot == entry.spot
  }

  // Each part of a new spill is still there, and every other part is as it was.
  claim every part: Part {
    is_new = any spill in draft.spills {
      not history.intake.spills.has(spill) and parts_in(spill).has(part)
    }

    result.status(part) == if is_new { :showing } else { history.status(part) }
  }

  // Taking a spill away after a step leaves a doubt, and no edit settles one.
  spec loses_spill = any spill in history.intake.spills { not draft.spills.has(spill) }
  claim result.may_have_unknown_mark()
    == (history.may_have_unknown_mark() or (loses_spill and history.log.size > 0))

  // What's newly ticked counts as just used.
  claim every tried in draft.tried {
    if not history.intake.tried.has(tried) {
      (if tried.is_product() { result.is_on_cloth(tried) })
        and (if tried.is_wet() { result.may_be_damp() })
    }
  }

  // No product escapes its rinse, unless the person takes back their own tick.
  claim every product: Treatment {
    is_unticked = history.intake.tried.has(product) and not draft.tried.has(product)
    if history.is_on_cloth(product) and not is_unticked { result.is_on_cloth(product) }
  }

  // A changed patch counts exactly while it's ticked.
  claim every treatment: Treatment {
    result.has_failed_patch(treatment) == draft.failed_patches.has(treatment)
  }

  before = history.intake

  // A step's changed patch is kept in the log alone, so that fixing its answer still clears it.
  failed_patches = before.failed_patches.filter(failed => draft.failed_patches.has(failed))
    + draft.failed_patches.filter(failed => not history.has_failed_patch(failed))
  intake = Intake { ..draft, failed_patches }

  var log = history.log.map(entry => {
    is_unticked = entry.has_failed_patch() and not draft.failed_patches.has(entry.treatment)
    Entry { ..entry, is_patch_excused: entry.is_patch_excused or is_unticked }
  })

  new_parts = parts_of(draft.spills.filter(spill => not before.spills.has(spill)))
  if edit log.last() is some(latest) {
    latest.spilled_after += new_parts
    latest.tried_after += draft.tried.filter(tried => not before.tried.has(tried))
    if drops_a_spill(before, draft) { latest.is_spill_removed_after = true }
    if intake != before and latest.earlier_intake is none { latest.earlier_intake = before }
  }

  after = History { ..history, intake, log }

  // The rest is proof: of the patches, then the rinses, and then the parts.
  prove every at, entry in history.log {
    after.log[at].has_failed_patch()
      == (entry.has_failed_patch() and draft.failed_patches.has(entry.treatment))
  }

  prove every start: Int {
    has_rinse_from(after.log, start) == has_rinse_from(history.log, start)
  }

  prove every part: Part {
    new_parts.has(part)
      == any spill in draft.spills { not before.spills.has(spill) and parts_in(spill).has(part) }
  }

  prove every part: Part {
    if not new_parts.has(part) { after.status(part) == history.status(part) }
  } by {
    if not new_parts.has(part) { same_reports_give_same_status(history, after, part) }
  }

  after
}

proof fn same_reports_give_same_status(before: History, after: History, part: Part) {
  require after.log.size == before.log.size
  require every at, entry in before.log {
    after.log[at].treatment == entry.treatment
      and after.log[at].trace_of(part) == entry.trace_of(part)
      and after.log[at].spilled_after.has(part) == entry.spilled_after.has(part)
  }

  claim after.status(part) == before.status(part)
}

// The advice and the note come from the history alone, so they're as they were too.
pub proof fn unchanged_details_change_nothing(history: History) {
  claim edited(history, reopened(history)) == history

  (before, draft) = (history.intake, reopened(history))
  prove before.failed_patches.filter(failed => draft.failed_patches.has(failed))
    == before.failed_patches
  prove draft.failed_patches.filter(failed => not history.has_failed_patch(failed)).is_empty()
  prove edited(history, draft).intake == before
  prove every entry in history.log {
    if entry.has_failed_patch() { draft.failed_patches.has(entry.treatment) }
  }

  prove draft.tried.filter(tried => not before.tried.has(tried)).is_empty()
  prove draft.spills.filter(spill => not before.spills.has(spill)).is_empty()
  prove parts_of(draft.spills.filter(spill => not before.spills.has(spill))).is_empty()
}
