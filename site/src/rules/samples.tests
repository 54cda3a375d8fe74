// Short ways for the rules' tests to write down a stain and its history.
import ./garments { Care, Fiber, Garment, Shade }
import ./history { Entry, Finding, History, Intake, Trace }
import ./stains { Part, Spill }
import ./treatments { Treatment, supplies }

// A fresh stain, in a home that has every supply.
pub fn spilled(
  spill: Spill,
  take fibers: List<Fiber> = [:cotton],
  care: Care = :machine_warm,
  shade: Shade = :white,
) -> History {
  History { intake: Intake { spills: [spill], garment: Garment { fibers, care, shade }, supplies } }
}

pub fn did(treatment: Treatment, seen: [(Part, Trace)] = []) -> Entry {
  Entry { treatment, outcome: :done(seen.map(((part, trace)) => Finding { part, trace })) }
}

pub fn failed_patch(treatment: Treatment) -> Entry { Entry { treatment, outcome: :patch_changed } }
