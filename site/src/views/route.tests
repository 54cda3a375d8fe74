import test_tabs { css }
import ./person { ask, follow, patch_changed, patch_is_fine, rinsed }

with test_tabs

test "the plan and the warnings change course with the answers" {
  tab = ask(["Gravy"], ["Wool", "Hand wash"], supplies: ["Dish soap", "White vinegar"])
  expect tab.texts(css(".ahead")) == ["Scrape and blot", "Dish soap", "Rinse", "Air drying"]
  expect tab.texts(css(".held-back li")) == [
    "Enzyme detergent digests wool and silk, which are protein too.",
    "White vinegar would set any protein that’s left.",
    "Rubbing alcohol strips the dye from wool and silk.",
    "Ammonia yellows and weakens wool and silk.",
    "Hydrogen peroxide could bleach anything but white.",
    "Oxygen bleach eats into wool and silk.",
  ]

  follow(tab, "Scrape and blot")
  follow(tab, "Dish soap, for the grease, protein and color", [
    patch_is_fine,
    "Grease: Gone",
    "Protein: Gone",
    "Color: No change",
  ])
  expect tab.texts(css(".done"))
    == ["Scrape and blot", "Dish soap grease looked gone, protein looked gone, color unchanged"]
  expect tab.texts(css(".ahead")) == ["Rinse", "White vinegar", "Rinse", "Air drying"]
  expect tab.texts(css(".held-back b"))
    == ["Dish soap", "Rubbing alcohol", "Hydrogen peroxide", "Oxygen bleach"]

  follow(tab, "Rinse out the dish soap", [patch_is_fine, rinsed])
  follow(tab, "White vinegar, for the color", [patch_changed])
  expect tab.texts(css(".held-back li"))[..2]
    == ["Dish soap has done all that it can.", "White vinegar changed the test patch."]
}

test "the plan doesn't list the iron bare while there's color that it would set" {
  tab = ask(["Colored candle"], ["Cotton", "Hand wash"], supplies: ["Rubbing alcohol", "Warm iron"])
  expect tab.texts(css(".ahead")) == [
    "Scrape and blot",
    "Rubbing alcohol",
    "Rinse",
    "Air drying",
    "Warm iron only once you’ve seen the color gone from dry cloth",
    "Air drying",
  ]
}
