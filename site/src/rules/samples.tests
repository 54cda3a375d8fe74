// Short ways for the rules' tests to write down a stain and its history.
import ./garments { Care, Fiber, Garment, Shade }
import ./history { Entry, Finding, History, Intake, OtherMark, Trace }
import ./leaving { counts_once_begun }
import ./planner { next_step }
import ./questions { Answers }
import ./stains { Part, Spill }
import ./treatments { Treatment, supplies }

// A fresh stain, in a home that has every supply.
pub fn spilled(
  spill: Spill,
  take fibers: List<Fiber> = [:cotton],
  care: Care = :machine_warm,
  shade: Shade = :white,
) -> History {
  History { intake: Intake { spills: [spill], garment: Garment { fibers, care, shade }, supplies } }
}

pub fn did(treatment: Treatment, seen: [(Part, Trace)] = []) -> Entry {
  Entry { treatment, outcome: :done(seen.map(((part, trace)) => Finding { part, trace })) }
}

pub fn failed_patch(treatment: Treatment) -> Entry { Entry { treatment, outcome: :patch_changed } }

// How a step went, for tests to draw. A part that has no trace here is gone. With no answer for
// the spot, it's answered part by part.
pub data Reply { spot: Trace?, traces: List<Trace>, luck: u8, other_mark: OtherMark }

pub fn Reply.entry(self, history: History, step: Treatment) -> Entry {
  other_mark: OtherMark? = if step.is_drying() { @other_mark } else { none }
  if (counts_once_begun(history, step) or step.is_drying()) and @luck % 8 == 6 {
    return Entry { treatment: step, outcome: :abandoned, other_mark }
  }

  answers = Answers {
    has_patch_changed: @luck % 8 == 7,
    is_rinsed_clear: true,
    spot: @spot,
    traces: Map.of(Part.all, part => (part, @traces.get(Int(part)) else Trace.gone)),
    other_mark,
  }

  answers.entry(history, step) else panic("every question was answered")
}

// Takes the step that's advised, if there is one.
pub fn answer(edit history: History, reply: Reply) {
  step = next_step(history) else return
  history.log.push(reply.entry(history, step))
}

// A stain whose next step is this one.
pub fn leading_to(step: Treatment) -> History {
  var history = spilled(match step {
    :ice | :iron | :hair_dryer => :white_candle
    :cornstarch | :enzyme => :oil
    :cold_water | :ammonia => :urine
    else => :ink
  })

  history.intake.supplies = supplies.filter(supply => supply == step)
  history.log = match step {
    :blot => []
    :rinse => [did(:alcohol)]
    :ammonia | :air_dry => [did(:cold_water, [(:protein, :same)])]
    :hair_dryer => [did(:rinse)]
    else => [did(:blot)]
  }

  history
}
