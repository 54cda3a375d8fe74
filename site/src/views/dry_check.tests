// What the dry check asks, and what follows from its answers.
import test_tabs { BrowserTab, css }
import ./person {
  air_dry, blotted, by_part, copied_note, edit_details, follow, heading, no_other_mark,
  patch_is_fine, press_each, press_if_shown, rinsed, steps_listed,
}

with test_tabs

test "no change on dry cloth moves on to the next remedy, and fainter repeats the last" {
  subject = each("Spot", "Grease")
  (answer, next) = each(
    ("No change", "Enzyme detergent, for the grease"),
    ("Fainter", "Dish soap again, for the grease"),
  )
  tab = blotted("Cooking oil", ["Dish soap", "Enzyme detergent"])
  follow(tab, "Dish soap, for the grease", [patch_is_fine, "{subject}: Gone"])
  follow(tab, "Rinse out the dish soap", [patch_is_fine, rinsed])
  expect tab.texts(css(".remains label"))[..4] == ["Gone", "Fainter", "No change", "Can’t tell"]
  follow(tab, air_dry, ["{subject}: {answer}", no_other_mark])
  expect heading(tab) == next and tab.is_visible("Step 5")
}

test "a dry check says what to compare the spot with" {
  tab = blotted("Black coffee")
  for against in ["the original stain", "how it looked at the last dry check"] {
    expect tab.count(css(".comparison")) == 0
    press_if_shown(tab, [patch_is_fine])
    press_each(tab, ["Spot: Gone", "Continue"])
    expect tab.texts(css(".comparison")) == ["Compare it with {against}."]
    follow(tab, air_dry, ["Spot: Fainter", no_other_mark])
  }
}

fn gravy_at_its_dry_check(supplies: [Str], answer: Str = "Spot: No change") -> BrowserTab {
  tab = blotted("Gravy", supplies)
  follow(tab, "Dish soap, for the grease, protein and color", [patch_is_fine, answer])
  follow(tab, "Cold water, for the protein", [patch_is_fine, rinsed, answer])
  tab
}

fn named(tab: BrowserTab) -> List<Text> {
  legends = tab.texts(css(".remains legend"))
  expect legends.first() == "How does the spot look?" and legends.last() == "Any other mark?"
  legends[1..legends.size - 1]
}

test "the protein is asked about by name when the vinegar waits for it" {
  (answer, next, record) = each(
    ("Protein: Gone", "White vinegar, for the color", "spot fainter, protein gone"),
    ("Protein: No change", "This one needs a cleaner", "spot fainter, protein unchanged"),
    ("Protein: Fainter", "This one needs a cleaner", "spot fainter, protein fainter"),
  )
  tab = gravy_at_its_dry_check(["Dish soap", "White vinegar"])
  expect named(tab) == []
  press_each(tab, ["Spot: Fainter", no_other_mark])
  expect named(tab) == ["Protein"] and tab.is_disabled("Continue")
  expect tab.texts(css(".remains .alert"))
    == ["The white vinegar waits for the protein to be gone."]
  follow(tab, air_dry, [answer])
  expect heading(tab) == next and steps_listed(tab)[3..] == ["Air drying {record}"]
}

test "an answer by name goes with its question" {
  tab = gravy_at_its_dry_check(["Dish soap", "White vinegar"])
  press_each(tab, ["Spot: Fainter", "Protein: Gone", "Spot: Can’t tell"])
  expect named(tab) == []
  follow(tab, air_dry, [no_other_mark])
  expect heading(tab) == "It may be out. Wash it cold."
  note = copied_note(tab)
  expect note.contains("May remain:\n  grease, protein and color\n")
  expect note.contains("Air drying: spot unclear\n")

  // It's asked again when the answers are fixed.
  press_each(tab, ["Fix last answers", "Spot: No change"])
  expect named(tab) == ["Protein"]
  follow(tab, air_dry, ["Protein: Gone", no_other_mark])
  expect steps_listed(tab).last() == "Air drying spot unchanged, protein gone"
}

test "no part is asked about by name when nothing at hand waits" {
  tab = gravy_at_its_dry_check(["Dish soap"])
  press_each(tab, ["Spot: Fainter", no_other_mark])
  expect named(tab) == [] and not tab.is_disabled("Continue")
}

test "what waits is judged by the spot's new answer, and every remedy that waits is named" {
  tab = gravy_at_its_dry_check(
    ["Dish soap", "White vinegar", "Rubbing alcohol"],
    answer: "Spot: Can’t tell",
  )
  tab.click("Spot: Fainter")
  expect tab.texts(css(".remains .alert"))
    == ["The white vinegar and rubbing alcohol wait for the protein to be gone."]
}

test "a candle's color is asked about by name, since the iron waits for it" {
  (answer, next) = each(
    ("Color: Gone", "Warm iron, for the wax"),
    ("Color: No change", "This one needs a cleaner"),
  )
  tab = blotted("Colored candle", ["Ice", "Warm iron"])
  follow(tab, "Ice, for the wax", [patch_is_fine, "Spot: No change"])
  tab.click("Spot: No change")
  expect tab.is_visible("Step 3") and named(tab) == ["Color"]
  follow(tab, "Look again in daylight", [answer, no_other_mark])
  expect heading(tab) == next
}

test "a remedy that's added after the last check waits until that's fixed part by part" {
  tab = gravy_at_its_dry_check(["Dish soap"])
  follow(tab, air_dry, ["Spot: Fainter", no_other_mark])
  edit_details(tab, ["4. Supplies", "White vinegar"])
  expect heading(tab) == "This one needs a cleaner"
  press_each(tab, ["Fix last answers", by_part])
  follow(tab, air_dry, ["Grease: Fainter", "Protein: Gone", "Color: Fainter", no_other_mark])
  expect heading(tab) == "White vinegar, for the color" and tab.is_visible("Step 5")
}
