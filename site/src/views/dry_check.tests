// What the dry check asks, and what follows from its answers.
import test_tabs { css, open_tab }
import ./person { blotted, follow, heading, no_other_mark, patch_is_fine, rinsed }

with test_tabs

test "no change on dry cloth moves on to the next remedy, and fainter repeats the last" {
  subject = each("Spot", "Grease")
  (answer, next) = each(
    ("No change", "Enzyme detergent, for the grease"),
    ("Fainter", "Dish soap again, for the grease"),
  )
  tab = blotted("Cooking oil", ["Dish soap", "Enzyme detergent"])
  follow(tab, "Dish soap, for the grease", [patch_is_fine, "{subject}: Gone"])
  follow(tab, "Rinse out the dish soap", [patch_is_fine, rinsed])
  expect tab.texts(css(".remains label"))[..4] == ["Gone", "Fainter", "No change", "Can’t tell"]
  follow(tab, "Let it dry, then look again", ["{subject}: {answer}", no_other_mark])
  expect heading(tab) == next and tab.is_visible("Step 5")
}

test "a dry check says what to compare the spot with" {
  tab = blotted("Black coffee")
  for against in ["the original stain", "how it looked at the last dry check"] {
    expect tab.count(css(".comparison")) == 0
    if tab.is_visible(patch_is_fine) { tab.click(patch_is_fine) }
    for name in ["Spot: Gone", "Continue"] { tab.click(name) }
    expect tab.texts(css(".comparison")) == ["Compare it with {against}."]
    follow(tab, "Let it dry, then look again", ["Spot: Fainter", no_other_mark])
  }
}

test "a saved Still there now reads and counts as No change" {
  intake = `{"spills":["oil"],"garment":{"fibers":["cotton"]},"supplies":["dish_soap","enzyme"]}`
  log = `[{"treatment":"dish_soap","outcome":{"done":[{"part":"grease","trace":"gone"}]}},{"treatment":"rinse","outcome":{"done":[]}},{"treatment":"air_dry","outcome":{"done":[{"part":"grease","trace":"same"}]},"other_mark":"no"}]`
  tab = open_tab("/")
  tab.store(:local, "stain", `{"history":{"intake":` + intake + `,"log":` + log + `}}`)
  expect tab.texts(css(".done")).last() == "Air drying grease unchanged"
  expect heading(tab) == "Enzyme detergent, for the grease"
}
