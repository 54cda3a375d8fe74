// Following the steps, and answering their questions.
import test_tabs { css }
import ./person {
  air_dry, ask, by_part, follow, heading, no_other_mark, patch_changed, patch_is_fine, press_each,
  rinsed,
}

with test_tabs

test "the advice for gravy on a wool blend follows what each step leaves" {
  tab = ask(["Gravy"], ["Polyester", "Wool", "Hand wash"], supplies: [
    "Dish soap", "Enzyme detergent", "White vinegar",
  ])
  follow(tab, "Scrape and blot")
  follow(tab, "Dish soap, for the grease, protein and color", [
    patch_is_fine,
    "Grease: Gone",
    "Protein: Fainter",
    "Color: No change",
  ])
  expect tab.texts(css(".parts li"))
    == ["Grease looks gone", "Protein still there", "Color still there"]
  follow(tab, "Cold water, for the protein", [patch_is_fine, rinsed, "Protein: Gone"])
  follow(tab, "White vinegar, for the color", [patch_is_fine, "Color: Can’t tell"])
  follow(tab, "Rinse out the white vinegar", [rinsed])
  follow(tab, air_dry, ["Grease: Fainter", "Protein: Gone", "Color: Gone", no_other_mark])
  expect heading(tab) == "Dish soap again, for the grease" and tab.is_visible("Step 7")
  expect tab.texts(css(".parts li")) == ["Grease still there", "Protein gone", "Color gone"]
  expect tab.attribute(css(".blob[data-status=showing]"), "data-part") == "grease"
  expect tab.attribute(css(".stain"), "opacity") == "0.27"  // One part of three, at four fifths.
  expect tab.is_focused(css("#heading"))
}

test "a step waits for every answer, and the next one starts blank" {
  tab = ask(["Cooking oil"], ["Cotton"], supplies: ["Dish soap"])
  follow(tab, "Scrape and blot")
  press_each(tab, [by_part, "Grease: Fainter"])
  expect tab.is_disabled("Continue") and tab.is_visible("Answer everything above to continue.")
  follow(tab, "Dish soap, for the grease", [patch_is_fine])
  expect not tab.is_checked(patch_is_fine) and not tab.is_checked("Grease: Fainter")
  tab.click(patch_is_fine)
  expect tab.is_disabled("Continue")
}

test "a changed patch hides the directions, drops the other answers and leads to a rinse" {
  tab = ask(["Cooking oil"], ["Cotton"], supplies: ["Dish soap", "Enzyme detergent"])
  follow(tab, "Scrape and blot")
  expect tab.count(css(".directions")) == 1
  press_each(tab, ["Spot: Gone", patch_changed])
  expect tab.count(css(".directions")) == 0
  tab.click("Continue")

  // A second press of Continue can't skip the rinse.
  expect tab.is_disabled("Continue")
  follow(tab, "Rinse out the dish soap", [patch_is_fine, rinsed])
  expect heading(tab) == "Enzyme detergent, for the grease"
}
