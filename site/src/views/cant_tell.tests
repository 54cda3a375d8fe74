// The advice for someone who can't tell what's left.
import json
import test_tabs { BrowserTab, css }
import ./person {
  air_dry, ask, blotted, by_part, cold_washing, copied_note, five_supplies, follow, heading,
  no_other_mark, patch_is_fine, rinsed,
}

with test_tabs

const cant_tell = "Spot: Can’t tell"

fn wine_at_its_dry_check() -> BrowserTab {
  tab = blotted("Red wine", five_supplies)
  follow(tab, "Cold water, for the sugar and tannin", [patch_is_fine, cant_tell])
  follow(tab, "Dish soap, for the sugar, tannin and color", [patch_is_fine, cant_tell])
  follow(tab, "Rinse out the dish soap", [rinsed])
  follow(tab, "Enzyme detergent, for the sugar", [patch_is_fine, cant_tell])
  follow(tab, "Rinse out the enzyme detergent", [rinsed])
  expect tab.is_visible("Step 7")
  tab
}

test "red wine that can never be told ends after one drying, with a cold wash and then the note" {
  tab = wine_at_its_dry_check()
  follow(tab, air_dry, [cant_tell, no_other_mark])
  expect heading(tab) == "It may be out. Wash it cold."
  expect tab.texts(css(".directions li, .note h3, .fetch, details"))
    == cold_washing + ["For the cleaner"]
  note = copied_note(tab)
  expect note.contains("May remain:\n  sugar, tannin and color\n")
  expect note.contains("\n  Cold water: spot unclear\n")
  expect note.ends_with("use no heat or steam until you have removed the sugar, tannin and color")

  tab.click("Fix last answers")
  follow(tab, air_dry, [cant_tell, "Any other mark: Yes"])
  expect heading(tab) == "This one needs a cleaner"
  expect tab.texts(css(".fetch button")) == ["Try glycerin"]
}

test "doubt about a garment that can't be washed goes to a cleaner" {
  tab = ask(["Black coffee"], ["Wool", "Dry clean"], supplies: ["White vinegar"])
  follow(tab, "Scrape and blot")
  follow(tab, "Cold water, for the tannin", [patch_is_fine, cant_tell])
  follow(tab, air_dry, [cant_tell, no_other_mark])
  expect heading(tab) == "This one needs a cleaner"
  expect tab.texts(css(".fetch button")) == ["Try dish soap", "Try glycerin"]
}

test "vinegar is for the color alone while the tannin can't be told" {
  tab = blotted("Red wine", ["White vinegar"])
  follow(tab, "Cold water, for the sugar and tannin", [
    patch_is_fine,
    "Spot: Gone",
    by_part,
    "Sugar: Gone",
    "Tannin: Can’t tell",
  ])
  expect tab.is_visible("Step 3") and tab.texts(css(".remains legend")) == ["Tannin", "Color"]
  tab.reload()
  expect tab.texts(css(".remains legend")) == ["Tannin", "Color"]
  follow(tab, "White vinegar, for the color", [patch_is_fine, "Tannin: Can’t tell", "Color: Gone"])
  follow(tab, "Rinse out the white vinegar", [rinsed])
  follow(tab, air_dry, ["Sugar: Gone", "Tannin: Can’t tell", "Color: Gone", no_other_mark])
  expect heading(tab) == "It may be out. Wash it cold."
  expect copied_note(tab).contains("May remain:\n  tannin\n")
}

test "a spot that dries fainter goes back to the remedies that have goes left" {
  tab = wine_at_its_dry_check()
  follow(tab, air_dry, ["Spot: Fainter", no_other_mark])
  expect heading(tab) == "Cold water again, for the sugar and tannin" and tab.is_visible("Step 8")
}

test "a spot that dries unchanged gets each stronger remedy once" {
  tab = wine_at_its_dry_check()
  for (number, title, product) in [
    (8, "White vinegar, for the tannin and color", "white vinegar"),
    (11, "Oxygen bleach, for the tannin and color", "oxygen bleach"),
    (14, "Rubbing alcohol, for the color", "rubbing alcohol"),
  ] {
    follow(tab, air_dry, ["Spot: No change", no_other_mark])
    expect tab.is_visible("Step {number}")
    follow(tab, title, [patch_is_fine, cant_tell])
    follow(tab, "Rinse out the {product}", [rinsed])
    expect tab.is_visible("Step {number + 2}")
  }

  follow(tab, air_dry, ["Spot: No change", no_other_mark])
  expect heading(tab) == "This one needs a cleaner"
}

test "the page says what's held back while I can't tell" {
  tab = blotted("Blood", ["Dish soap"])
  follow(tab, "Cold water, for the protein", [patch_is_fine, cant_tell])
  expect tab.texts(css(".held-back li")) == [
    "Cold water is held back while you can’t tell what’s left.",
    "White vinegar would set any protein that’s left.",
    "Rubbing alcohol would set any protein that’s left.",
    "Ammonia is held back while you can’t tell what’s left.",
    "Hydrogen peroxide could bleach anything but white.",
    "Oxygen bleach is held back while you can’t tell what’s left.",
  ]
}
