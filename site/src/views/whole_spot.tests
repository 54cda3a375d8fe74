// Answering for the spot as a whole.
import test_tabs { css }
import ./person {
  air_dry, blotted, by_part, copied_note, five_supplies, follow, heading, no_other_mark,
  patch_is_fine, press_each, rinsed, steps_listed, whole_spot,
}

with test_tabs

test "red wine comes out with one answer to each step, and the steps name no part" {
  tab = blotted("Red wine", five_supplies)
  expect tab.texts(css(".remains legend")) == ["How does the spot look?"]
  expect tab.texts(css(".remains label")) == ["Gone", "Fainter", "No change", "Can’t tell"]
  follow(tab, "Cold water, for the sugar and tannin", [patch_is_fine, "Spot: Fainter"])
  follow(tab, "Cold water again, for the sugar and tannin", ["Spot: No change"])
  follow(tab, "Dish soap, for the sugar, tannin and color", [patch_is_fine, "Spot: Gone"])
  expect tab.count(css(".remains")) == 0
  follow(tab, "Rinse out the dish soap", [rinsed])
  expect tab.texts(css(".remains legend")) == ["How does the spot look?", "Any other mark?"]
  follow(tab, air_dry, ["Spot: Gone", no_other_mark])
  expect heading(tab) == "It’s out. Now wash it."
  expect tab.texts(css(".directions li"))[0].starts_with("Machine wash warm")
  expect steps_listed(tab) == [
    "Scrape and blot",
    "Cold water spot fainter",
    "Cold water spot unchanged",
    "Dish soap spot looked gone",
    "Rinse",
    "Air drying spot gone",
  ]
}

test "only the answers that are showing count" {
  tab = blotted("Black coffee")
  press_each(tab, [patch_is_fine, "Spot: Gone", by_part])
  expect tab.texts(css(".remains legend")) == ["Tannin"] and tab.is_disabled("Continue")
  follow(tab, "Cold water, for the tannin", ["Tannin: Fainter"])

  press_each(tab, ["Tannin: Gone", whole_spot])
  expect tab.is_disabled("Continue")
  follow(tab, "Cold water again, for the tannin", ["Spot: No change"])
  expect steps_listed(tab)[1..] == ["Cold water tannin fainter", "Cold water spot unchanged"]
  expect tab.texts(css(".parts li")) == ["Tannin still there"]
}

test "a step opens the way I last answered, past a rinse and a reload" {
  (answer, question) = each(("Grease: Gone", "Grease"), ("Spot: Gone", "How does the spot look?"))
  tab = blotted("Cooking oil", ["Dish soap"])
  follow(tab, "Dish soap, for the grease", [patch_is_fine, answer])
  follow(tab, "Rinse out the dish soap", [patch_is_fine, rinsed])
  tab.reload()
  expect tab.texts(css(".remains legend")) == [question, "Any other mark?"]
}

test "answers can be fixed either way, and open as they were given" {
  tab = blotted("Black coffee")
  follow(tab, "Cold water, for the tannin", [patch_is_fine, "Tannin: Gone"])
  tab.click("Fix last answers")
  follow(tab, "Cold water, for the tannin", [patch_is_fine, whole_spot, "Spot: Can’t tell"])
  expect steps_listed(tab)[1] == "Cold water spot unclear" and tab.is_visible(by_part)
  tab.click("Fix last answers")
  follow(tab, "Cold water, for the tannin", [patch_is_fine, by_part, "Tannin: No change"])
  expect tab.is_visible(whole_spot)
  tab.click("Stop here")
  expect copied_note(tab).contains("Cold water: tannin unchanged\n")
}

test "an answer for the whole spot brings a dry check, even on dry cloth" {
  (answer, next) = each(
    ("Spot: No change", "Look again in daylight"),
    ("Wax: No change", "This one needs a cleaner"),
  )
  tab = blotted("Colored candle", ["Ice"])
  follow(tab, "Ice, for the wax", [patch_is_fine, answer])
  expect heading(tab) == next
}
