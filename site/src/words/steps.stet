// How each step is put to the person. A new or changed line has to be approved in approved.tests.
import ../rules/history { History }
import ../rules/questions { targets }
import ../rules/treatments { Treatment, steps }
import ./mentions { keeps_to }
import ./phrases { part_names, residue_names }

// No step's words bring in another product, or heat or water that the step doesn't have.
claim stray_lines.is_empty()

const stray_lines: List<Text> =
  steps.flat_map(step => all_lines(step).filter(line => not keeps_to(step, line)))

expect stray_lines == []  // This one prints them.

fn all_lines(step: Treatment) -> List<Text> {
  var lines: List<Text> = [
    reason(step),
    preparation(step) else "",
    patch_test(step),
    caution(step) else "",
    bleach_caution,
  ]
  for is_washable in [false, true] {
    for has_detergent in [false, true] { lines += method(step, is_washable, has_detergent) }
  }

  lines
}

pub fn headline(history: History, step: Treatment) -> Text {
  match step {
    :blot => "Scrape and blot"
    :rinse => "Rinse out the {residue_names(history.unrinsed())}"
    :air_dry => if history.may_be_damp() {
      "Let it dry, then look again"
    } else {
      "Look again in daylight"
    }
    :hair_dryer => "Blow-dry the spot, then look again"
    else => {
      again = if history.times_begun(step) > 0 { " again" } else { "" }
      parts = targets(history, step)

      // A step that an earlier version advised may be for no part by today's rules.
      if parts.is_empty() { return "{step.label}{again}" }
      "{step.label}{again}, for the {part_names(parts)}"
    }
  }
}

pub table reason(step: Treatment) -> Str {
  :blot                   => "Whatever comes off now won’t have to be coaxed out later."
  :ice                    => "Cold makes wax brittle, so that it cracks away from the threads."
  :iron                   => "Nothing is left that heat would set, so the wax can be melted out."
  :cornstarch             => "Starch draws oil up out of dry cloth, before any liquid can spread it."
  :cold_water             => "Plain water carries off a surprising amount, and cold water sets nothing."
  :dish_soap              => "Soap breaks a stain into droplets that water can carry away."
  :enzyme                 => "Enzymes cut food and body stains into pieces that are small enough to wash out."
  :glycerin               => "Glycerin softens dyes and plant stains, and is gentle on cloth."
  :vinegar                => "A mild acid loosens plant stains and many dyes."
  :alcohol                => "Alcohol dissolves inks, oils and dyes that water can’t."
  :ammonia                => "A weak alkali swells dried protein until it lets go."
  :acetone                => "Acetone dissolves the hard film that holds a polish or an ink in place."
  :peroxide               => "Peroxide is a mild bleach, which takes the last shadow out of whites."
  :oxygen_bleach          => "A long soak breaks up the color that gentler things have left."
  :rinse                  => "A product that’s left in the cloth can react with the next one, or leave a ring."
  :air_dry or :hair_dryer => "A stain can hide while it’s being worked on. Only what’s gone from dry cloth counts as gone."
  else                    => ""
}

// How to get a product ready, which has to be done before its patch test.
pub table preparation(step: Treatment) -> Str? {
  :ice           => "Seal a few ice cubes in a plastic bag, and wipe it dry."
  :iron          => "Put the iron on its lowest setting, with the steam off."
  :dish_soap     => "Stir ½ teaspoon of clear dish soap into 1 cup (250 ml) of cold water."
  :enzyme        => "Stir 1 teaspoon of enzyme (“bio”) detergent into 1 cup (250 ml) of cold water."
  :glycerin      => "Mix 1 tablespoon of glycerin with 2 tablespoons of cold water."
  :vinegar       => "Mix 1 tablespoon of white vinegar with 2 tablespoons of cold water."
  :ammonia       => "Add 1 teaspoon of clear household ammonia to ½ cup (125 ml) of cold water."
  :peroxide      => "Use 3% hydrogen peroxide, straight from the bottle."
  :oxygen_bleach => "Dissolve the packet’s dose of oxygen bleach in a basin of cool water."
  else           => none
}

const bleach_caution = "There’s chlorine bleach in the cloth. Open a window and wear gloves. If your eyes or throat sting, get into fresh air."

pub fn bleach_warning(history: History) -> Text? {
  claim (result is not none) == history.is_on_cloth(:chlorine_bleach)
  claim if result is some(warning) { warning.starts_with(bleach_caution) }

  if not history.is_on_cloth(:chlorine_bleach) { return none }
  reactive = history.unrinsed().filter(product => product.reacts_with_chlorine())
  if reactive.is_empty() { return bleach_caution }
  "{bleach_caution} There’s {residue_names(reactive)} in it too, and together they can give off poisonous fumes."
}

pub fn caution(step: Treatment) -> Str? {
  match step {
    :alcohol | :acetone => "This burns easily. Open a window, and keep it away from flames."
    :ammonia => "Open a window and wear gloves. Never let ammonia meet chlorine bleach."
    :peroxide | :oxygen_bleach => "Wear gloves, and keep it away from your eyes."
    else => none
  }
}

pub fn patch_test(step: Treatment) -> Text {
  match step {
    :ice => "Hold the bag against an inside seam or hem for a minute."
    :iron => "Press an inside seam or hem for three seconds, through plain paper."
    :cornstarch => "Put a pinch on an inside seam or hem, and brush it off."
    :cold_water | :rinse =>
      "Wet an inside seam or hem with cold water, and press a white cloth on it."
    else => "Put a drop on an inside seam or hem. Wait five minutes, and press a white cloth on it."
  }
}

pub fn directions(history: History, step: Treatment) -> List<Text> {
  spec own = method(step, history.intake.garment.care.is_washable(), was_washed(history))

  // No line is left out, since a rinse with no water in it would rinse nothing.
  claim every line in own { result.has(line) }

  // A rinse also names what it's to take out, and those lines are only tested.
  claim every line in result {
    own.has(line) or (step.is_rinse() and where_else_to_rinse(history.unrinsed()).has(line))
  }

  lines = method(step, history.intake.garment.care.is_washable(), was_washed(history))
  if not step.is_rinse() { return lines }
  lines[..1] + where_else_to_rinse(history.unrinsed()) + lines[1..]
}

fn was_washed(history: History) -> Bool { history.intake.tried.any(tried => tried.is_wash()) }

fn method(step: Treatment, is_washable: Bool, has_detergent: Bool) -> List<Text> {
  water = if is_washable {
    "Run cold water through the spot from the back, for two minutes."
  } else {
    "Lay the spot on a towel, and sponge it several times with cold water. Don’t soak it."
  }

  // A rinse leaves a wash's detergent everywhere but the spot and the seam, and a soak goes there.
  before_soak: List<Text> = if has_detergent {
    ["If you haven’t yet, rinse the laundry detergent out of the whole garment, in cold water."]
  } else {
    []
  }

  wait = "Leave it for {minutes(step)} minutes."
  blot = "Blot from the edge to the middle with a white cloth."
  look = "Look at the spot in daylight from several angles, and feel it."
  match step {
    :blot => [
      "Lift off anything solid with the edge of a spoon.",
      "Press a dry white cloth on what’s still wet. Don’t rub.",
    ]
    :ice => [
      "Rest the bag on the wax.",
      wait,
      "Flex the cloth, and flick the pieces off with a spoon.",
    ]
    :iron => [
      "Put plain paper under and over the wax.",
      "Press for three seconds at a time, moving to clean paper until no more comes out.",
    ]
    :cornstarch => [
      "Heap cornstarch over the spot, and pat it down.",
      wait,
      "Shake it off, and brush away the rest.",
    ]
    :cold_water | :rinse => [water, "Press it between dry towels."]
    :alcohol | :acetone => [
      "Lay the stain face down on a pad of white cloth.",
      "Dab the back with a little {step.noun()}.",
      "Keep moving to a clean part of the pad, until no more comes out.",
    ]
    :oxygen_bleach => before_soak + [
      "Push the whole garment under, so that it soaks evenly.",
      wait,
      "Lift it out, and squeeze it gently.",
    ]
    :air_dry => [
      "If it’s damp, lay it flat until it’s quite dry, away from the sun and from radiators.",
      look,
    ]
    :hair_dryer => [
      "Lay the spot on a dry towel.",
      "Put the hair dryer on its lowest heat.",
      "Keep the hair dryer moving a hand’s width away, until the cloth is quite dry.",
      look,
    ]
    else => ["Dab it on until the stain is damp through.", wait, blot]
  }
}

// A wash's detergent is all over the garment, and only has to come out where a product will go.
fn where_else_to_rinse(unrinsed: [Treatment]) -> List<Text> {
  var lines = List<Text>()
  others = unrinsed.filter(product => not product.is_wash())
  if not others.is_empty() {
    lines.push("Do the same wherever else the {residue_names(others)} went, such as a test patch.")
  }

  if unrinsed.any(product => product.is_wash()) {
    lines.push(
      "Do the same on the inside seam that you’ll use for test patches. The laundry detergent can stay everywhere else."
    )
  }

  lines
}

// How long a treatment is left to work, or 0 if there's no waiting.
pub table minutes(step: Treatment) -> Int {
  :dish_soap or :vinegar or :ammonia  => 5
  :ice or :peroxide or :hair_dryer    => 10
  :cornstarch or :enzyme or :glycerin => 20
  :oxygen_bleach                      => 60
  else                                => 0
}

// What a dry check's "Fainter" and "No change" are measured against.
pub fn comparison(history: History) -> Str {
  if history.log.any(entry => entry.is_dry_check()) {
    "Compare it with how it looked at the last dry check."
  } else {
    "Compare it with the original stain."
  }
}
