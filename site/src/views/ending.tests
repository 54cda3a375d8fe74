import test_tabs { css, open_tab }
import ./person {
  air_dry, ask, blotted, blow_dry, cold_washing, copied_note, finish_details, follow, heading,
  no_other_mark, patch_changed, patch_is_fine, press_each, rinsed,
}

with test_tabs

test "a stain that's out ends with washing directions for the label" {
  tab = ask(["Black coffee"], ["Cotton", "Machine wash warm", "Do not iron"])
  follow(tab, "Scrape and blot")
  follow(tab, "Cold water, for the tannin", [patch_is_fine, "Tannin: Gone"])
  follow(tab, air_dry, ["Tannin: Gone", no_other_mark])
  expect heading(tab) == "It’s out. Now wash it." and tab.count(css(".note")) == 0
  expect tab.texts(css(".directions li")) == [
    "Machine wash warm, no hotter than the label says, with a mild detergent that has no enzymes or bleach. Rinse well.",
    "Check the spot once more. If it’s clear, tumble dry on low.",
    "Don’t iron it.",
  ]
}

const hand_washing: List<Text> = [
  "Hand wash in cold water, with a mild detergent that has no enzymes or bleach. Rinse well.",
  "Lay it flat to dry in the air. Don’t tumble dry it.",
  "Don’t iron it.",
]

test "a garment with no label that water hasn't touched gets a patch test before its wash" {
  tab = ask(["Colored candle"], ["Cotton", "No label"], supplies: ["Ice"])
  follow(tab, "Scrape and blot")
  follow(tab, "Ice, for the wax", [patch_is_fine, "Wax: Gone", "Color: Gone"])
  follow(tab, "Look again in daylight", ["Wax: Gone", "Color: Gone", no_other_mark])
  expect heading(tab) == "It’s out. Now wash it."
  lines = tab.texts(css(".directions li"))
  expect lines[0]
    == "Test a hidden patch first. Wet an inside seam or hem with cold water, and press a white cloth on it. If the patch changes in color or feel, stop and go to a cleaner."
  expect lines[1..] == hand_washing
}

test "a garment with no label isn't tested again once water has passed" {
  tab = ask(["Black coffee"], ["Cotton", "No label"])
  follow(tab, "Scrape and blot")
  follow(tab, "Cold water, for the tannin", [patch_is_fine, "Tannin: Gone"])
  follow(tab, air_dry, ["Tannin: Gone", no_other_mark])
  expect tab.texts(css(".directions li")) == hand_washing
}

test "a part that's left at the dry check means no heat, and a new supply lets the work go on" {
  tab = ask(["Black coffee"], ["Cotton", "Machine wash warm"])
  follow(tab, "Scrape and blot")
  follow(tab, "Cold water, for the tannin", [patch_is_fine, "Tannin: No change"])
  follow(tab, air_dry, ["Tannin: No change", no_other_mark])
  expect heading(tab) == "This one needs a cleaner"
  expect tab.has_text(css(".alert"), "Keep it out of the dryer")
  tab.click("No cleaner? You can still wash it cold")
  expect tab.texts(css(".directions li")) == cold_washing
  expect tab.texts(css(".fetch button"))
    == ["Try dish soap", "Try glycerin", "Try white vinegar", "Try oxygen bleach"]
  tab.click("Try white vinegar")
  expect heading(tab) == "White vinegar, for the tannin"
}

test "a stain that's out of a garment that can't be washed ends with the note alone" {
  tab = ask(["White candle"], ["Linen", "Dry clean"], supplies: ["Dish soap", "Hair dryer"])
  follow(tab, "Scrape and blot")
  follow(tab, "Dish soap, for the wax", [patch_is_fine, "Spot: Gone"])
  follow(tab, "Rinse out the dish soap", [patch_is_fine, rinsed])
  follow(tab, blow_dry, ["Spot: Gone", no_other_mark])
  expect heading(tab) == "It’s out. Tell your cleaner."
  expect tab.count(css(".directions, details")) == 0
  note = copied_note(tab)
  expect note.contains("May remain:\n  nothing that I can see\n")
  expect note.ends_with("check the spot before cleaning")
}

test "two changed patches end the work, with no wash and no supply to fetch" {
  tab = blotted("Cooking oil", ["Dish soap", "Enzyme detergent", "Rubbing alcohol"])
  follow(tab, "Dish soap, for the grease", [patch_changed])
  follow(tab, "Rinse out the dish soap", [patch_is_fine, rinsed])
  follow(tab, "Enzyme detergent, for the grease", [patch_changed])
  follow(tab, "Rinse out the enzyme detergent", [rinsed])
  expect heading(tab) == "This one needs a cleaner"
  expect tab.is_visible("Two treatments have changed a test patch, so it isn’t safe to try more.")
  expect tab.count(css(".directions, details, .fetch")) == 0
  expect copied_note(tab).contains("Changed a test patch:\n  dish soap and enzyme detergent\n")
}

test "a patch that water changed holds every liquid back, and leaves no wash" {
  tab = blotted("Black coffee", ["Dish soap"])
  follow(tab, "Cold water, for the tannin", [patch_changed])
  expect tab.is_visible("Step 3")
  expect tab.texts(css(".held-back li"))
    .has("Dish soap is a liquid, and even water changed the test patch.")
  follow(tab, air_dry, ["Spot: No change", "Any other mark: Can’t tell"])
  expect heading(tab) == "This one needs a cleaner"
  expect tab.count(css(".directions, details")) == 0
  note = copied_note(tab)
  expect note.contains("  Air drying: spot unchanged, perhaps another mark\nChanged a test patch:")
  expect note.contains("May remain:\n  tannin and an unknown mark\n")
}

test "the note tells the cleaner all that happened, on the screen and when it's copied" {
  tab = ask(
    ["Gravy"],
    ["Wool", "Nylon", "Dry clean", "Do not iron"],
    tried: ["Hot water"],
    supplies: ["Dish soap"],
  )
  follow(tab, "Dish soap, for the grease, protein and color", [patch_changed])
  follow(tab, "Cold water, for the protein", [patch_is_fine, rinsed, "Protein: Gone"])
  follow(tab, air_dry, ["Grease: No change", "Protein: Gone", "Color: Can’t tell", no_other_mark])
  tab.click("Copy the note")
  expected = """
    For the cleaner
    Garment:
      made of wool and nylon
    Care label:
      dry clean, do not iron
    Spilled:
      gravy
    May remain:
      grease and color
    Tried at first:
      hot water
    That may have set:
      grease and color
    Steps taken:
      Dish soap: the test patch changed
      Cold water: grease unchanged, protein looked gone, color unchanged
      Air drying: grease unchanged, protein gone, color unclear
    Changed a test patch:
      dish soap
    Please:
      use no heat or steam until you have removed the grease and color
    """
  expect tab.copied() == expected
  expect tab.texts(css(".note h3, .note dt, .note dd"))
    == expected.lines().map(line => Text(line.strip_suffix(":") else line.trim()))
}

test "the note owns up to a product that couldn't be rinsed out" {
  tab = ask(["Cooking oil"], ["Leather"], tried: ["Dish soap"], supplies: ["Cornstarch"])
  follow(tab, air_dry, ["Grease: No change", no_other_mark])
  expect heading(tab) == "This one needs a cleaner"
  expect tab.texts(css(".note dl > :nth-last-child(2) > *")) == ["Not rinsed out", "dish soap"]
  expect not tab.is_visible("No cleaner? You can still wash it cold")
}

test "the note names the washes that were tried, and their detergent as what's left" {
  tab = ask(["Cooking oil"], ["Leather"], tried: ["Hand wash", "Cold machine wash", "Salt"])
  tab.click("Stop here")
  note = copied_note(tab)
  expect note.contains("Tried at first:\n  hand wash, cold machine wash and salt\n")
  expect note.contains("Not rinsed out:\n  laundry detergent and salt\n")
}

test "the note has the color and the garment only as far as they were chosen" {
  (shade, shape, words) = each(
    ("Not chosen", "Not chosen", "made of cotton"),
    ("Navy", "Not chosen", "navy, made of cotton"),
    ("Not chosen", "Dress", "dress, made of cotton"),
    ("Blue", "Shirt", "blue shirt, made of cotton"),
  )
  tab = open_tab("/")
  press_each(tab, ["Black coffee", "2. Label"])
  expect tab.value(css("#shade")) == "" and tab.value(css("#shape")) == ""
  for choice in ["Red", shade] { tab.type(css("#shade"), choice) }
  for choice in ["Jacket", shape] { tab.type(css("#shape"), choice) }
  tab.reload()
  finish_details(tab, ["2. Label", "Cotton"])
  tab.click("Stop here")
  expect copied_note(tab).contains("Garment:\n  {words}\n")
}
