import test_tabs { BrowserTab, css }
import ./person {
  air_dry, ask, at_dish_soap, edit_details, follow, heading, heading_after, no_heat, no_other_mark,
  patch_changed, patch_is_fine, press_each, rinsed, steps_listed,
}

with test_tabs

test "a wrong answer can be fixed without losing the step" {
  tab = at_dish_soap()
  expect not tab.is_visible("Fix last answers")
  follow(tab, "Dish soap, for the grease", [patch_is_fine, "Grease: Gone"])
  expect heading_after(tab, ["Fix last answers", "Grease: Fainter", "Keep my answers"])
    == "Rinse out the dish soap"
  tab.click("Fix last answers")
  follow(tab, "Dish soap, for the grease", [patch_is_fine, "Grease: Fainter"])
  expect heading(tab) == "Dish soap again, for the grease" and tab.is_visible("Step 3")
}

test "a fiber that's added late changes the advice, and what was used isn't forgotten" {
  tab = at_dish_soap()
  follow(tab, "Dish soap, for the grease", [patch_changed])
  press_each(tab, ["Edit details", "Next", "Wool", "Next"])
  expect not tab.is_checked("Dish soap") and tab.is_checked("Dish soap changed a test patch")
  expect heading_after(tab, ["Next", "Get advice"]) == "Rinse out the dish soap"
  expect heading_after(tab, [patch_is_fine, rinsed, "Continue"]) == air_dry
}

test "a rinse that stopped at its patch still has to be done once that answer is fixed" {
  tab = ask(["Cooking oil"], ["Cotton"], tried: ["Chlorine bleach"], supplies: ["Dish soap"])
  follow(tab, "Rinse out the chlorine bleach", [patch_changed])
  for answer in ["Keep my answers", patch_changed] {
    expect heading_after(tab, ["Fix last answers"]) == "Did cold water change the test patch?"
    expect heading_after(tab, [answer]) == "This one needs a cleaner"
  }

  press_each(tab, ["Fix last answers", patch_is_fine])
  expect steps_listed(tab) == ["Rinse started but not finished"]
  follow(tab, "Rinse out the chlorine bleach", [patch_is_fine, rinsed])
  expect heading(tab) == "Dish soap, for the grease"
}

test "cold water that had nothing to rinse out is fixed like any other remedy" {
  tab = ask(["Black coffee"], ["Cotton"])
  follow(tab, "Scrape and blot")
  follow(tab, "Cold water, for the tannin", [patch_changed])
  tab.click("Fix last answers")
  follow(tab, "Cold water, for the tannin", [patch_is_fine, "Tannin: Gone"])
  expect steps_listed(tab) == ["Scrape and blot", "Cold water tannin looked gone"]
}

test "fixing the iron's answers doesn't say how to iron blood and nylon that were added since" {
  tab = ask(["Colored candle"], ["Cotton", "Hand wash"], supplies: ["Rubbing alcohol", "Warm iron"])
  follow(tab, "Scrape and blot")
  follow(tab, "Rubbing alcohol, for the color", [patch_is_fine, "Color: Gone"])
  follow(tab, "Rinse out the rubbing alcohol", [patch_is_fine, rinsed])
  follow(tab, air_dry, ["Wax: No change", "Color: Gone", no_other_mark])
  advice = ["Nothing is left that heat would set", "Put the iron on", "Press for three seconds"]
  expect advice.all(words => tab.screen().contains(words))
  follow(tab, "Warm iron, for the wax", [patch_is_fine, "Wax: Fainter"])

  edit_details(tab, [no_heat, "Blood", "2. Label", "Nylon"])
  press_each(tab, ["Fix last answers", "No, none"])
  expect advice.filter(words => tab.screen().contains(words)) == []
  follow(tab, "Warm iron, for the wax", [patch_is_fine, "Wax: Gone"])
  expect heading(tab) == "Cold water, for the protein"
}

test "a remedy that stopped at its patch by a slip still gets its go" {
  tab = at_dish_soap()
  follow(tab, "Dish soap, for the grease", [patch_changed])
  tab.click("Fix last answers")
  expect not tab.screen().contains("You’ve already done this step")
  expect heading_after(tab, ["The patch is fine, but I stopped there"])
    == "Dish soap again, for the grease"
}
