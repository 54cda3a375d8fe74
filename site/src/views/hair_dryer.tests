// Drying the spot with a hair dryer.
import test_tabs { BrowserTab, css, wait }
import ./person {
  air_dry, ask, at_blow_drying, blotted, blow_dry, copied_note, edit_details, follow, heading,
  no_heat, no_other_mark, patch_changed, patch_is_fine, press_each, rinsed, soap_and_rinse,
  steps_listed,
}

with test_tabs

const toggle_hair_dryer: List<Str> = ["4. Supplies", "Hair dryer"]

fn white_candle(supplies: [Str], tried: [Str] = []) -> BrowserTab {
  ask(["White candle"], ["Cotton", "Machine wash warm"], tried: tried, supplies: supplies)
}

fn plan_time(tab: BrowserTab) -> Text { tab.texts(css(".time")).join(" | ") }

test "damp cloth is blow-dried, and the hair dryer is kept for the next stain" {
  tab = white_candle(["Dish soap", "Hair dryer"])
  expect plan_time(tab) == "About 35 minutes, and no drying."
  expect tab.texts(css(".ahead")) == ["Scrape and blot", "Dish soap", "Rinse", "Hair dryer"]
  follow(tab, "Scrape and blot")
  soap_and_rinse(tab)
  expect tab.is_visible("Count down 10 minutes") and not tab.is_visible(patch_is_fine)
  expect tab.texts(css(".comparison")) == ["Compare it with the original stain."]
  tab.click("Spot: Gone")
  expect tab.is_disabled("Continue")
  follow(tab, blow_dry, [no_other_mark])
  expect heading(tab) == "It’s out. Now wash it."
  expect tab.texts(css(".directions li"))[..2] == [
    "Machine wash warm, no hotter than the label says, with a mild detergent that has no enzymes or bleach. Rinse well.",
    "Check the spot once more. If it’s clear, tumble dry on low.",
  ]
  expect steps_listed(tab)[3..] == ["Hair dryer spot gone"]

  press_each(tab, ["Start another stain", "Forget it", "3. Tried"])
  expect not tab.is_visible("Hair dryer")
  tab.click("4. Supplies")
  expect tab.is_checked("Hair dryer")
}

test "a hair dryer that's ticked at the dry check is used for it" {
  tab = white_candle(["Dish soap"])
  expect plan_time(tab) == "About 25 minutes, and 1 drying, which takes hours."
  follow(tab, "Scrape and blot")
  soap_and_rinse(tab)
  expect heading(tab) == air_dry
  edit_details(tab, toggle_hair_dryer)
  expect heading(tab) == blow_dry and tab.is_visible("Step 4")
  expect plan_time(tab) == "About 15 minutes, and no drying."
}

test "skipping the hair dryer unticks it, and leaves the cloth to dry in the air" {
  tab = at_blow_drying()
  tab.click("Count down 10 minutes")
  wait(30.5s)
  expect tab.texts(css("[role=timer]")) == ["9:30"]
  press_each(tab, ["Skip this one", no_heat])
  expect tab.is_visible("Step 4") and tab.count(css("[role=timer]")) == 0
  expect not tab.screen().contains("Count down")
  expect plan_time(tab) == "About 5 minutes, and 1 drying, which takes hours."
  follow(tab, air_dry, ["Spot: Gone", no_other_mark])
  expect steps_listed(tab)[3..] == ["Air drying spot gone"]
  press_each(tab, ["Edit details", "4. Supplies"])
  expect tab.is_checked("Dish soap") and not tab.is_checked("Hair dryer")
}

test "a blow-drying keeps its name when the hair dryer is unticked and its answers are fixed" {
  tab = at_blow_drying()
  follow(tab, blow_dry, ["Spot: No change", no_other_mark])
  expect heading(tab) == "This one needs a cleaner"
  note = copied_note(tab)
  expect note.contains("  Rinse\n  Hair dryer: spot unchanged\nPlease:")
  edit_details(tab, toggle_hair_dryer)
  tab.reload()
  expect copied_note(tab) == note
  expect tab.texts(css(".fetch button")) == ["Try ice", "Try warm iron"]
  tab.click("Fix last answers")
  follow(tab, blow_dry, ["Spot: Gone", no_other_mark])
  expect heading(tab) == "It’s out. Now wash it."
  expect steps_listed(tab)[3..] == ["Hair dryer spot gone"]
}

test "cloth that's already dry isn't blow-dried" {
  tab = white_candle(["Ice", "Hair dryer"])
  expect plan_time(tab) == "About 25 minutes, and no drying."
  follow(tab, "Scrape and blot")
  follow(tab, "Ice, for the wax", [patch_is_fine, "Spot: Gone"])
  expect tab.is_visible("Step 3")
  for words in ["count down", "skip this one", "hair dryer"] {
    expect not tab.screen().lower_ascii().contains(words)
  }

  follow(tab, "Look again in daylight", ["Spot: Gone", no_other_mark])
  expect steps_listed(tab)[2..] == ["Air drying spot gone"]
}

test "the hair dryer gets the cloth ready for the iron" {
  tab = white_candle(["Warm iron", "Hair dryer"], tried: ["Cold water"])
  expect tab.is_visible("Step 1") and plan_time(tab) == "About 25 minutes, and no drying."
  follow(tab, blow_dry, ["Spot: No change", no_other_mark])
  follow(tab, "Warm iron, for the wax", [patch_is_fine, "Spot: Gone"])
  expect heading(tab) == "Look again in daylight" and tab.is_visible("Step 3")
}

fn warnings(tab: BrowserTab) -> List<Text> {
  tab.texts(css(".held-back li")).filter(line => line.starts_with("Hair dryer"))
}

fn expect_held_back(tab: BrowserTab, reason: Str) {
  expect heading(tab) == air_dry and warnings(tab) == ["Hair dryer {reason}."]
  expect not tab.screen().contains("Count down") and not tab.is_visible("Skip this one")
}

test "a part that only looks gone keeps the hair dryer away, and the page says why" {
  tab = blotted("Black coffee", ["Hair dryer"])
  expect tab.texts(css(".ahead")) == ["Cold water", "Air drying"] and warnings(tab) == []
  expect plan_time(tab) == "About 10 minutes, and 1 drying, which takes hours."
  follow(tab, "Cold water, for the tannin", [patch_is_fine, "Spot: Gone"])
  expect_held_back(tab, "would set any tannin that’s left")
  edit_details(tab, toggle_hair_dryer)
  expect warnings(tab) == []
  edit_details(tab, toggle_hair_dryer)
  follow(tab, air_dry, ["Spot: Gone", no_other_mark])
  expect steps_listed(tab)[2..] == ["Air drying spot gone"] and warnings(tab) == []
}

test "the hair dryer is used once a candle's color has been seen gone from dry cloth" {
  tab = blotted("Colored candle", ["Dish soap", "Hair dryer"])
  follow(tab, "Dish soap, for the wax and color", [patch_is_fine, "Spot: Gone"])
  follow(tab, "Rinse out the dish soap", [patch_is_fine, rinsed])
  expect_held_back(tab, "would set any color that’s left")
  follow(tab, air_dry, ["Wax: Fainter", "Color: Gone", no_other_mark])
  expect plan_time(tab) == "About 30 minutes, and no drying."
  follow(tab, "Dish soap again, for the wax", [patch_is_fine, "Wax: Gone"])
  follow(tab, "Rinse out the dish soap", [rinsed])
  expect warnings(tab) == []
  follow(tab, blow_dry, ["Wax: Gone", no_other_mark])
  expect steps_listed(tab).filter(line => line.contains("dry"))
    == ["Air drying wax fainter, color gone", "Hair dryer wax gone"]
}

test "an unknown mark keeps the hair dryer away" {
  tab = at_blow_drying()
  follow(tab, blow_dry, [
    "Spot: Fainter",
    each("Any other mark: Yes", "Any other mark: Can’t tell"),
  ])
  follow(tab, "Dish soap again, for the wax", [patch_is_fine, "Spot: Gone"])
  follow(tab, "Rinse out the dish soap", [rinsed])
  expect_held_back(tab, "could set an unknown mark")
}

test "a product that can't be rinsed out keeps the hair dryer away" {
  tab = white_candle(["Hair dryer"], tried: ["Rubbing alcohol"])
  follow(tab, "Rinse out the rubbing alcohol", [patch_changed])
  expect_held_back(tab, "mustn’t heat the rubbing alcohol left in the cloth")
}

test "a new label, fiber or spill can take the hair dryer away" {
  (topic, choice, reason) = each(
    ("2. Label", "Dry clean only", "needs a care label that allows it"),
    ("2. Label", "No label", "needs a care label that allows it"),
    ("2. Label", "Leather", "marks and stiffens leather"),
    ("2. Label", "Unknown", "harms some fibers, and an unknown one may be among them"),
    ("1. Spill", "Ballpoint ink", "would set any resin that’s left"),
  )
  tab = white_candle(["Hair dryer"], tried: ["Cold water"])
  expect heading(tab) == blow_dry
  edit_details(tab, [no_heat, topic, choice])
  expect_held_back(tab, reason)
}

test "a fiber or a warning that rules out the iron or the tumble dryer keeps the hair dryer away" {
  (label, reason) = each<(List<Str>, Str)>(
    (["Acetate", "Hand wash"], "can melt acetate, nylon, acrylic and elastane"),
    (["Wool", "Dry clean"], "can shrink or roughen wool, silk and viscose"),
    (["Cotton", "Elastane", "Machine wash warm"], "can melt acetate, nylon, acrylic and elastane"),
    (["Cotton", "Machine wash warm", "Do not iron"], "needs a care label that allows it"),
    (["Cotton", "Machine wash warm", "Do not tumble dry"], "needs a care label that allows it"),
  )
  tab = ask(["White candle"], label, supplies: ["Dish soap", "Hair dryer"])
  follow(tab, "Scrape and blot")
  soap_and_rinse(tab)
  expect_held_back(tab, reason)
}

test "cotton that's washed by hand is still blow-dried, on the lowest heat" {
  tab = ask(["White candle"], ["Cotton", "Hand wash"], supplies: ["Dish soap", "Hair dryer"])
  follow(tab, "Scrape and blot")
  soap_and_rinse(tab)
  expect heading(tab) == blow_dry and tab.is_visible("Put the hair dryer on its lowest heat.")
}

fn with_the_irons_patch_changed() -> BrowserTab {
  tab = ask(["White candle"], ["Polyester", "Machine wash warm"], supplies: [
    "Warm iron", "Dish soap", "Hair dryer",
  ])
  follow(tab, "Scrape and blot")
  follow(tab, "Warm iron, for the wax", [patch_changed])
  tab
}

test "a patch that the iron changed rules out both dryers, but not the warm wash" {
  tab = with_the_irons_patch_changed()
  soap_and_rinse(tab, next_number: 5)
  expect_held_back(tab, "is heat, and the iron changed the test patch")
  follow(tab, air_dry, ["Spot: Gone", no_other_mark])
  expect heading(tab) == "It’s out. Now wash it."
  expect tab.texts(css(".directions li")) == [
    "Machine wash warm, no hotter than the label says, with a mild detergent that has no enzymes or bleach. Rinse well.",
    "Lay it flat to dry in the air. Don’t tumble dry it.",
    "Don’t iron it.",
  ]
}

test "both dryers come back once the iron's patch is unticked, or that answer is fixed" {
  tab = with_the_irons_patch_changed()
  if each(false, true) {
    press_each(tab, ["Fix last answers", "No, none"])
    follow(tab, "Warm iron, for the wax", [patch_is_fine, "Spot: No change"])
    soap_and_rinse(tab, next_number: 5)
  } else {
    soap_and_rinse(tab, next_number: 5)
    edit_details(tab, ["3. Tried", "Warm iron changed a test patch"])
  }

  follow(tab, blow_dry, ["Spot: Gone", no_other_mark])
  expect tab.is_visible("Check the spot once more. If it’s clear, tumble dry on low.")
}
