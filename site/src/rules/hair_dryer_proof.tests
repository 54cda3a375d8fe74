// The same stain in two homes, only one of which ever has a hair dryer.
import ./editing { edited, reopened, toggled }
import ./endings { ending, laundry, worth_fetching }
import ./garments { Care, Fiber }
import ./history { Entry, History }
import ./planner { next_step }
import ./samples { Reply, spilled }
import ./stains { Spill }
import ./treatments { Treatment, supplies }

fn in_the_air(step: Treatment) -> Treatment {
  if step == :hair_dryer { :air_dry } else { step }
}

fn toggle_hair_dryer(edit history: History) {
  var draft = reopened(history)
  draft.supplies = toggled(draft.supplies, :hair_dryer)
  history = edited(history, draft)
}

test "the same answers give the same steps and ending, however the hair dryer comes and goes" (
  other_spill: Spill?,
  label: (Fiber, Care)?,
  tried: List<Treatment>,
  missing: List<Treatment>,
  first_turn: (Reply, Bool),
  later_turns: List<(Reply, Bool)>,
) {
  (fiber, care) = label else (Fiber.cotton, Care.machine_warm)
  var plain = spilled(:white_candle, [fiber], care: care)
  if other_spill is some(other) { plain.intake.spills.push(other) }
  plain.intake.tried = tried
  plain.intake.supplies =
    supplies.filter(supply => supply != :hair_dryer and not missing.has(supply))
  var twin = copy plain
  toggle_hair_dryer(edit twin)

  // The steps are bounded here, since replies that never finish one could go on for ever.
  turns = [first_turn] + later_turns
  for at in 0..60 {
    expect next_step(twin).map(in_the_air) == next_step(plain)
    expect ending(twin) == ending(plain) and laundry(twin) == laundry(plain)
    expect worth_fetching(twin) == worth_fetching(plain)

    step = next_step(twin) else break
    (reply, toggles) = turns[at % turns.size]
    entry = reply.entry(twin, step)
    plain_entry = reply.entry(plain, in_the_air(step))
    expect entry.treatment == step and Entry { ..entry, treatment: in_the_air(step) } == plain_entry
    twin.log.push(entry)
    plain.log.push(plain_entry)
    if toggles { toggle_hair_dryer(edit twin) }
  }
}
