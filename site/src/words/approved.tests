// The lines of directions that have been approved. No list of words can name every product or
// source of heat, so a new or changed line fails here until a person has read it.
//
// To approve a line, check that it brings in no heat, water or product that its step doesn't have,
// and then write it here. Don't build these lists from the page's own code.
import ../rules/endings { Laundry }
import ../rules/garments { Care }
import ../rules/history { History }
import ../rules/samples { spilled }
import ../rules/treatments { Treatment }
import ./phrases { residue_names }
import ./steps { directions }
import ./washing { washing_directions }

const water_test = "Wet an inside seam or hem with cold water, and press a white cloth on it."

const drop_test =
  "Put a drop on an inside seam or hem. Wait five minutes, and press a white cloth on it."

// A step's reason, caution, preparation and patch test, which step_card.tests holds its card to.
pub fn approved_opening(step: Treatment) -> List<Text> {
  match step {
    :blot => ["Whatever comes off now won’t have to be coaxed out later."]
    :ice => [
      "Cold makes wax brittle, so that it cracks away from the threads.",
      "Seal a few ice cubes in a plastic bag, and wipe it dry.",
      "Hold the bag against an inside seam or hem for a minute.",
    ]
    :iron => [
      "Nothing is left that heat would set, so the wax can be melted out.",
      "Put the iron on its lowest setting, with the steam off.",
      "Press an inside seam or hem for three seconds, through plain paper.",
    ]
    :cornstarch => [
      "Starch draws oil up out of dry cloth, before any liquid can spread it.",
      "Put a pinch on an inside seam or hem, and brush it off.",
    ]
    :cold_water => [
      "Plain water carries off a surprising amount, and cold water sets nothing.",
      water_test,
    ]
    :dish_soap => [
      "Soap breaks a stain into droplets that water can carry away.",
      "Stir ½ teaspoon of clear dish soap into 1 cup (250 ml) of cold water.",
      drop_test,
    ]
    :enzyme => [
      "Enzymes cut food and body stains into pieces that are small enough to wash out.",
      "Stir 1 teaspoon of enzyme (“bio”) detergent into 1 cup (250 ml) of cold water.",
      drop_test,
    ]
    :glycerin => [
      "Glycerin softens dyes and plant stains, and is gentle on cloth.",
      "Mix 1 tablespoon of glycerin with 2 tablespoons of cold water.",
      drop_test,
    ]
    :vinegar => [
      "A mild acid loosens plant stains and many dyes.",
      "Mix 1 tablespoon of white vinegar with 2 tablespoons of cold water.",
      drop_test,
    ]
    :alcohol => [
      "Alcohol dissolves inks, oils and dyes that water can’t.",
      "This burns easily. Open a window, and keep it away from flames.",
      drop_test,
    ]
    :ammonia => [
      "A weak alkali swells dried protein until it lets go.",
      "Open a window and wear gloves. Never let ammonia meet chlorine bleach.",
      "Add 1 teaspoon of clear household ammonia to ½ cup (125 ml) of cold water.",
      drop_test,
    ]
    :acetone => [
      "Acetone dissolves the hard film that holds a polish or an ink in place.",
      "This burns easily. Open a window, and keep it away from flames.",
      drop_test,
    ]
    :peroxide => [
      "Peroxide is a mild bleach, which takes the last shadow out of whites.",
      "Wear gloves, and keep it away from your eyes.",
      "Use 3% hydrogen peroxide, straight from the bottle.",
      drop_test,
    ]
    :oxygen_bleach => [
      "A long soak breaks up the color that gentler things have left.",
      "Wear gloves, and keep it away from your eyes.",
      "Dissolve the packet’s dose of oxygen bleach in a basin of cool water.",
      drop_test,
    ]
    :rinse => [
      "A product that’s left in the cloth can react with the next one, or leave a ring.",
      water_test,
    ]
    :air_dry | :hair_dryer => [
      "A stain can hide while it’s being worked on. Only what’s gone from dry cloth counts as gone.",
    ]
    else => []
  }
}

fn approved_directions(history: History, step: Treatment) -> List<Text> {
  match step {
    :blot => [
      "Lift off anything solid with the edge of a spoon.",
      "Press a dry white cloth on what’s still wet. Don’t rub.",
    ]
    :ice => [
      "Rest the bag on the wax.",
      "Leave it for 10 minutes.",
      "Flex the cloth, and flick the pieces off with a spoon.",
    ]
    :iron => [
      "Put plain paper under and over the wax.",
      "Press for three seconds at a time, moving to clean paper until no more comes out.",
    ]
    :cornstarch => [
      "Heap cornstarch over the spot, and pat it down.",
      "Leave it for 20 minutes.",
      "Shake it off, and brush away the rest.",
    ]
    :air_dry => [
      "If it’s damp, lay it flat until it’s quite dry, away from the sun and from radiators.",
      "Look at the spot in daylight from several angles, and feel it.",
    ]
    :hair_dryer => [
      "Lay the spot on a dry towel.",
      "Put the hair dryer on its lowest heat.",
      "Keep the hair dryer moving a hand’s width away, until the cloth is quite dry.",
      "Look at the spot in daylight from several angles, and feel it.",
    ]
    :dish_soap | :vinegar | :ammonia => dabbed_for(5)
    :peroxide => dabbed_for(10)
    :enzyme | :glycerin => dabbed_for(20)
    :alcohol => dissolved_by("rubbing alcohol")
    :acetone => dissolved_by("acetone")
    :oxygen_bleach => soaked(history)
    :cold_water | :rinse => rinsed(history)
    else => []
  }
}

fn dabbed_for(minutes: Int) -> List<Text> {
  [
    "Dab it on until the stain is damp through.",
    "Leave it for {minutes} minutes.",
    "Blot from the edge to the middle with a white cloth.",
  ]
}

fn dissolved_by(solvent: Str) -> List<Text> {
  [
    "Lay the stain face down on a pad of white cloth.",
    "Dab the back with a little {solvent}.",
    "Keep moving to a clean part of the pad, until no more comes out.",
  ]
}

fn soaked(history: History) -> List<Text> {
  lines: List<Text> = [
    "If you haven’t yet, rinse the laundry detergent out of the whole garment, in cold water.",
    "Push the whole garment under, so that it soaks evenly.",
    "Leave it for 60 minutes.",
    "Lift it out, and squeeze it gently.",
  ]
  if history.intake.tried.any(tried => tried.is_wash()) { lines } else { lines[1..] }
}

fn rinsed(history: History) -> List<Text> {
  var lines: List<Text> = if history.intake.garment.care.is_washable() {
    ["Run cold water through the spot from the back, for two minutes."]
  } else {
    ["Lay the spot on a towel, and sponge it several times with cold water. Don’t soak it."]
  }

  names = residue_names(history.unrinsed().filter(product => not product.is_wash()))
  if not names.is_empty() {
    lines.push("Do the same wherever else the {names} went, such as a test patch.")
  }

  if history.unrinsed().any(product => product.is_wash()) {
    lines.push(
      "Do the same on the inside seam that you’ll use for test patches. The laundry detergent can stay everywhere else."
    )
  }

  lines + ["Press it between dry towels."]
}

test "every step's directions are the approved ones, for each label and each thing tried" (
  also_tried: List<Treatment>,
) {
  for care in Care.all {
    for tried in Treatment.all {
      var history = spilled(:mystery, care: care)
      history.intake.tried = also_tried + [tried]
      for step in treatments.steps {
        expect directions(history, step) == approved_directions(history, step)
      }
    }
  }
}

test "the washing directions are the approved ones" {
  (wash, washing) = each(
    (Treatment.hand_wash, "Hand wash in cold water"),
    (Treatment.cold_wash, "Machine wash cold, on a gentle cycle"),
    (Treatment.warm_wash, "Machine wash warm, no hotter than the label says"),
  )
  (may_tumble_dry, drying) = each(
    (false, "Lay it flat to dry in the air. Don’t tumble dry it."),
    (true, "Check the spot once more. If it’s clear, tumble dry on low."),
  )
  (may_iron, ironing) =
    each((false, "Don’t iron it."), (true, "If it needs ironing, use a low setting."))
  lines: List<Text> = [
    "Test a hidden patch first. {water_test} If the patch changes in color or feel, stop and go to a cleaner.",
    "{washing}, with a mild detergent that has no enzymes or bleach. Rinse well.",
    drying,
    ironing,
  ]
  plan = Laundry { wash, may_tumble_dry, may_iron }
  expect washing_directions(plan) == lines[1..]
  expect washing_directions(Laundry { ..plan, needs_patch_test: true }) == lines
}
