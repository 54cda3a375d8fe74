import ./endings { laundry }
import ./fiber_table { ban }
import ./garments { Fiber }
import ./history { Outcome }
import ./planner { next_step }
import ./samples { Reply, spilled }
import ./stains { Spill }
import ./treatments { remedies }

// A few spills that share parts, so that one is often added, taken away and added again.
const few_spills: List<Spill> = [:coffee, :tea, :tomato, :colored_candle]

type Move = steps(List<Reply>) | spill(u8) | tried(Treatment) | fiber(Fiber) | untick_patches

// The test's own account of the cloth. It's kept up as things happen, and never reads the log.
data Cloth {
  seen_gone: List<Part> = [],
  has_unknown_mark: Bool = false,
  from_steps: List<Treatment> = [],
  from_ticks: List<Treatment> = [],
  ruled_out: List<Treatment> = [],
  steps: List<(Treatment, Outcome)> = [],
}

fn Cloth.take_step(edit self, step: Treatment, outcome: Outcome) {
  @steps.push((step, outcome))
  if step.is_product() { @from_steps.push(step) }
  if outcome == :patch_changed { @ruled_out.push(step) }
  :done(findings) = outcome else return
  if step is :rinse | :cold_water {
    @from_steps = []
    @from_ticks = []
  }

  for finding in findings {
    @seen_gone.retain(part => part != finding.part)
    if step is :air_dry | :hair_dryer and finding.trace == :gone { @seen_gone.push(finding.part) }
  }
}

fn Cloth.expect_safe(self, details: Intake, next: Treatment) {
  expect details.garment.fibers.all(fiber => ban(next, fiber) is none)
  expect not next.is_product() or (@from_steps + @from_ticks).all(product => product == next)
  for part in details.spills.flat_map(parts_in) {
    expect not (next.is_hot and part.is_set_by_heat) or @seen_gone.has(part)
  }

  expect not (next.is_hot and @has_unknown_mark)
  expect not @ruled_out.has(next)
}

test "any mix of steps and edits keeps the answers, and the advice stays safe" (moves: List<Move>) {
  var history = spilled(:coffee), cloth = Cloth {}
  for move in moves {
    var draft = reopened(history)
    match move {
      :steps(replies) => {
        for reply in replies {
          step = next_step(history) else break
          cloth.expect_safe(draft, step)
          entry = reply.entry(history, step)
          history.log.push(entry)
          cloth.take_step(step, entry.outcome)

          // A check that wasn't finished can raise a doubt, but can't settle one.
          if step is :air_dry | :hair_dryer
              and (entry.outcome is :done(_) or reply.other_mark != :no) {
            cloth.has_unknown_mark = reply.other_mark != :no
          }
        }

        draft = reopened(history)
      }
      :spill(pick) => {
        spill = few_spills[Int(pick) % few_spills.size]
        draft.spills = toggled(draft.spills, spill)
        if draft.spills.has(spill) {
          cloth.seen_gone.retain(part => not parts_in(spill).has(part))
        } else if not cloth.steps.is_empty() {
          cloth.has_unknown_mark = true
        }
      }
      :tried(tried) => {
        draft.tried = toggled(draft.tried, tried)
        cloth.from_ticks.retain(other => other != tried)
        if draft.tried.has(tried) and tried.is_product() { cloth.from_ticks.push(tried) }
      }
      :fiber(fiber) => draft.garment.fibers = toggled(draft.garment.fibers, fiber)
      :untick_patches => {
        draft.failed_patches = []
        cloth.ruled_out = []
      }
    }

    history = edited(history, draft)
    expect history.log.map(entry => (entry.treatment, entry.outcome)) == cloth.steps
    expect history.may_remain() == history.parts().filter(part => not cloth.seen_gone.has(part))
    expect history.may_have_unknown_mark() == cloth.has_unknown_mark
    expect history.unrinsed()
      == Treatment.all.filter(product => (cloth.from_steps + cloth.from_ticks).has(product))
    expect history.failed_patches() == Treatment.all.filter(failed => cloth.ruled_out.has(failed))
    expect remedies.all(
      remedy => cloth.steps.count(step => step.0 == remedy and step.1 is :done(_)) <= 3
    )
    if laundry(history) is some(plan) {
      cloth.expect_safe(draft, plan.wash)
      if plan.may_tumble_dry { cloth.expect_safe(draft, :tumble_dry) }
      if plan.may_iron { cloth.expect_safe(draft, :iron) }
    }
  }
}
