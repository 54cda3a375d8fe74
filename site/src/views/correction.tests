// Fixing the last answers.
import test_tabs { css, role }
import ../rules/samples { leading_to }
import ../rules/treatments { steps }
import ./person {
  add_tea, air_dry, ask, at_dish_soap, blotted, coffee_that_came_out, edit_details, follow, heading,
  heading_after, no_heat, no_other_mark, opened_at, patch_changed, patch_is_fine, press_each,
  rinsed, steps_listed,
}

with test_tabs

test "a wrong answer can be fixed without losing the step" {
  tab = at_dish_soap()
  expect not tab.is_visible("Fix last answers")
  follow(tab, "Dish soap, for the grease", [patch_is_fine, "Grease: Gone"])
  expect heading_after(tab, ["Fix last answers", "Grease: Fainter", "Keep my answers"])
    == "Rinse out the dish soap"
  tab.click("Fix last answers")
  follow(tab, "Dish soap, for the grease", [patch_is_fine, "Grease: Fainter"])
  expect heading(tab) == "Dish soap again, for the grease" and tab.is_visible("Step 3")
}

test "a remedy that stopped at its patch by a slip still gets its go" {
  tab = at_dish_soap()
  follow(tab, "Dish soap, for the grease", [patch_changed])
  tab.click("Fix last answers")
  expect not tab.screen().contains("You’ve already done this step")
  expect heading_after(tab, ["The patch is fine, but I stopped there"])
    == "Dish soap again, for the grease"
}

test "any step that stopped at a patch which was fine is left unfinished, and proposed again" {
  step = each(steps.filter(tested => tested is not :blot | :air_dry | :hair_dryer))
  tab = opened_at(leading_to(step))
  directions = tab.texts(css(".directions li"))
  press_each(tab, [patch_changed, "Continue", "Fix last answers"])
  if step == :cornstarch { tab.click("No, none") }  // Its rinse would have wetted dry cloth.
  tab.click(
    if step == :rinse { "No, it’s the same" } else { "The patch is fine, but I stopped there" }
  )
  expect steps_listed(tab).last() == "{step.label} started but not finished"
  expect tab.texts(css(".directions li")) == directions
}

test "a rinse that stopped at its patch still has to be done once that answer is fixed" {
  tab = ask(["Cooking oil"], ["Cotton"], tried: ["Chlorine bleach"], supplies: ["Dish soap"])
  follow(tab, "Rinse out the chlorine bleach", [patch_changed])
  for answer in ["Keep my answers", patch_changed] {
    expect heading_after(tab, ["Fix last answers"]) == "Did cold water change the test patch?"
    expect heading_after(tab, [answer]) == "This one needs a cleaner"
  }

  press_each(tab, ["Fix last answers", patch_is_fine])
  expect steps_listed(tab) == ["Rinse started but not finished"]
  follow(tab, "Rinse out the chlorine bleach", [patch_is_fine, rinsed])
  expect heading(tab) == "Dish soap, for the grease"
}

test "cold water that had nothing to rinse out is fixed like any other remedy" {
  tab = ask(["Black coffee"], ["Cotton"])
  follow(tab, "Scrape and blot")
  follow(tab, "Cold water, for the tannin", [patch_changed])
  tab.click("Fix last answers")
  follow(tab, "Cold water, for the tannin", [patch_is_fine, "Tannin: Gone"])
  expect steps_listed(tab) == ["Scrape and blot", "Cold water tannin looked gone"]
}

test "fixing the iron's answers doesn't say how to iron blood and nylon that were added since" {
  tab = ask(["Colored candle"], ["Cotton", "Hand wash"], supplies: ["Rubbing alcohol", "Warm iron"])
  follow(tab, "Scrape and blot")
  follow(tab, "Rubbing alcohol, for the color", [patch_is_fine, "Color: Gone"])
  follow(tab, "Rinse out the rubbing alcohol", [patch_is_fine, rinsed])
  follow(tab, air_dry, ["Wax: No change", "Color: Gone", no_other_mark])
  advice = ["Nothing is left that heat would set", "Put the iron on", "Press for three seconds"]
  expect advice.all(words => tab.screen().contains(words))
  follow(tab, "Warm iron, for the wax", [patch_is_fine, "Wax: Fainter"])

  edit_details(tab, [no_heat, "Blood", "2. Label", "Nylon"])
  press_each(tab, ["Fix last answers", "No, none"])
  expect advice.filter(words => tab.screen().contains(words)) == []
  follow(tab, "Warm iron, for the wax", [patch_is_fine, "Wax: Gone"])
  expect heading(tab) == "Cold water, for the protein"
}

test "a patch that was wrongly reported as changed can still be fixed after an edit" {
  tab = blotted("Cooking oil", ["Dish soap"])
  follow(tab, "Dish soap, for the grease", [patch_changed])
  edit_details(tab, ["2. Label", "Linen"])
  tab.click("Fix last answers")
  follow(tab, "Dish soap, for the grease", [patch_is_fine, "Grease: Fainter"])
  expect heading(tab) == "Dish soap again, for the grease"
}

test "an unticked patch counts again if a fixed answer says that it did change" {
  tab = blotted("Cooking oil", ["Dish soap"])
  follow(tab, "Dish soap, for the grease", [patch_changed])
  edit_details(tab, ["3. Tried", "Dish soap changed a test patch"])
  press_each(tab, ["Fix last answers", "No, none"])
  follow(tab, "Dish soap, for the grease", [patch_changed])
  expect heading(tab) == "Rinse out the dish soap"
}

test "a step's answers are fixed as it asked them, even after the spills have changed" {
  tab = blotted("Black coffee")
  follow(tab, "Cold water, for the tannin", [patch_is_fine, "Tannin: Gone"])
  edit_details(tab, ["Cooking oil"])
  edit_details(tab, [role(:button, "Black coffee")])
  tab.click("Fix last answers")
  follow(tab, "Cold water, for the tannin", [patch_is_fine, "Tannin: Fainter"])
  expect steps_listed(tab) == ["Scrape and blot", "Cold water tannin fainter"]
}

test "fixing an earlier dry check doesn't clear a spill that was added after it" {
  tab = coffee_that_came_out()
  add_tea(tab)
  press_each(tab, ["Fix last answers", "No, none"])
  follow(tab, air_dry, ["Tannin: Gone", no_other_mark])
  expect heading(tab) == "Cold water again, for the tannin"
}
