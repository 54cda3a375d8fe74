import test_tabs { css, open_tab, wait }
import ./person {
  air_dry, ask, by_part, follow, heading, no_other_mark, patch_changed, patch_is_fine, press_each,
  press_if_shown, rinsed,
}

with test_tabs

test "the advice for gravy on a wool blend follows what each step leaves" {
  tab = ask(["Gravy"], ["Polyester", "Wool", "Hand wash"], supplies: [
    "Dish soap", "Enzyme detergent", "White vinegar",
  ])
  follow(tab, "Scrape and blot")
  follow(tab, "Dish soap, for the grease, protein and color", [
    patch_is_fine,
    "Grease: Gone",
    "Protein: Fainter",
    "Color: No change",
  ])
  expect tab.texts(css(".parts li"))
    == ["Grease looks gone", "Protein still there", "Color still there"]
  follow(tab, "Cold water, for the protein", [patch_is_fine, rinsed, "Protein: Gone"])
  follow(tab, "White vinegar, for the color", [patch_is_fine, "Color: Can’t tell"])
  follow(tab, "Rinse out the white vinegar", [rinsed])
  follow(tab, air_dry, ["Grease: Fainter", "Protein: Gone", "Color: Gone", no_other_mark])
  expect heading(tab) == "Dish soap again, for the grease" and tab.is_visible("Step 7")
  expect tab.texts(css(".parts li")) == ["Grease still there", "Protein gone", "Color gone"]
  expect tab.attribute(css(".blob[data-status=showing]"), "data-part") == "grease"
  expect tab.attribute(css(".stain"), "opacity") == "0.27"  // One part of three, at four fifths.
  expect tab.is_focused(css("#heading"))
}

test "a step waits for every answer, and the next one starts blank" {
  tab = ask(["Cooking oil"], ["Cotton"], supplies: ["Dish soap"])
  follow(tab, "Scrape and blot")
  press_each(tab, [by_part, "Grease: Fainter"])
  expect tab.is_disabled("Continue") and tab.is_visible("Answer everything above to continue.")
  follow(tab, "Dish soap, for the grease", [patch_is_fine])
  expect not tab.is_checked(patch_is_fine) and not tab.is_checked("Grease: Fainter")
  tab.click(patch_is_fine)
  expect tab.is_disabled("Continue")
}

test "a changed patch hides the directions, drops the other answers and leads to a rinse" {
  tab = ask(["Cooking oil"], ["Cotton"], supplies: ["Dish soap", "Enzyme detergent"])
  follow(tab, "Scrape and blot")
  expect tab.count(css(".directions")) == 1
  press_each(tab, ["Spot: Gone", patch_changed])
  expect tab.count(css(".directions")) == 0
  tab.click("Continue")

  // A second press of Continue can't skip the rinse.
  expect tab.is_disabled("Continue")
  follow(tab, "Rinse out the dish soap", [patch_is_fine, rinsed])
  expect heading(tab) == "Enzyme detergent, for the grease"
}

test "bleach that was tried is rinsed out first, with a warning" {
  tab = ask(["Cooking oil"], ["Cotton"], tried: ["Chlorine bleach", "Salt"], supplies: [
    "Dish soap",
  ])
  expect heading(tab) == "Rinse out the salt and chlorine bleach"
  expect tab.has_text(css("form .alert"), "Open a window")
}

test "what washes leave is rinsed out as laundry detergent, from the spot and one seam" {
  tab = ask(
    ["Cooking oil"],
    ["Cotton", "Machine wash warm"],
    tried: ["Hand wash", "Warm machine wash"],
    supplies: ["Dish soap"],
  )
  expect heading(tab) == "Rinse out the laundry detergent"
  expect tab.texts(css(".directions li")) == [
    "Run cold water through the spot from the back, for two minutes.",
    "Do the same on the inside seam that you’ll use for test patches. The laundry detergent can stay everywhere else.",
    "Press it between dry towels.",
  ]
  follow(tab, "Rinse out the laundry detergent", [patch_is_fine, rinsed])
  expect heading(tab) == "Dish soap, for the grease" and tab.is_visible("Step 2")
}

test "there's no advice without a spill and a fiber" {
  tab = ask([], [])
  expect heading(tab) == "What was spilled?" and tab.is_visible("Pick at least one spill.")
  tab.click("Blood")
  expect not tab.is_visible("Pick at least one spill.")
  press_each(tab, ["4. Supplies", "Get advice"])
  expect tab.is_visible("Tick at least one fiber, or Unknown if you can’t tell.")
  press_each(tab, ["Unknown", "4. Supplies", "Get advice"])
  expect heading(tab) == "Scrape and blot"
}

test "a wash's detergent is rinsed from the whole garment before it's all soaked in bleach" {
  tab = ask(
    ["Ballpoint ink"],
    ["Cotton", "Machine wash warm"],
    tried: ["Cold machine wash"],
    supplies: ["Oxygen bleach"],
  )
  follow(tab, "Rinse out the laundry detergent", [patch_is_fine, rinsed])
  expect heading(tab) == "Oxygen bleach, for the color"
  expect tab.texts(css(".directions li")) == [
    "If you haven’t yet, rinse the laundry detergent out of the whole garment, in cold water.",
    "Push the whole garment under, so that it soaks evenly.",
    "Leave it for 60 minutes.",
    "Lift it out, and squeeze it gently.",
  ]
}

test "cornstarch and the dry check show their directions word for word" {
  tab = ask(["Cooking oil"], ["Cotton", "Machine wash warm"], supplies: ["Cornstarch"])
  follow(tab, "Scrape and blot")
  expect tab.texts(css(".directions li")) == [
    "Heap cornstarch over the spot, and pat it down.",
    "Leave it for 20 minutes.",
    "Shake it off, and brush away the rest.",
  ]
  follow(tab, "Cornstarch, for the grease", [patch_is_fine, "Grease: Gone"])
  follow(tab, "Rinse out the cornstarch", [patch_is_fine, rinsed])
  expect tab.texts(css(".directions li")) == [
    "If it’s damp, lay it flat until it’s quite dry, away from the sun and from radiators.",
    "Look at the spot in daylight from several angles, and feel it.",
  ]
}

test "cornstarch that was tried is rinsed out and dried before each of its goes, and after the last" {
  tab = ask(["Cooking oil"], ["Cotton", "Machine wash warm"], tried: ["Cornstarch"], supplies: [
    "Cornstarch",
  ])
  for number in 1..=11 {
    expect tab.is_visible("Step {number}")
    press_if_shown(tab, [patch_is_fine])
    match number {
      1 | 4 | 7 | 10 => follow(tab, "Rinse out the cornstarch", [rinsed])
      2 | 5 | 8 | 11 => follow(tab, air_dry, ["Spot: Fainter", no_other_mark])
      3 => follow(tab, "Cornstarch, for the grease", ["Spot: Fainter"])
      else => follow(tab, "Cornstarch again, for the grease", ["Spot: Fainter"])
    }
  }

  expect heading(tab) == "This one needs a cleaner"
}
