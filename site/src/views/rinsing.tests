// Rinsing out what was tried before the page was asked.
import test_tabs { css }
import ../rules/treatments { Treatment }
import ../words/phrases { residue_names }
import ./person {
  air_dry, ask, follow, heading, no_other_mark, patch_is_fine, press_if_shown, rinsed,
}

with test_tabs

test "every product can be ticked as tried, and is then rinsed out first" {
  product = each(Treatment.all.filter(tried => tried.is_product()))
  tab = ask(["Cooking oil"], ["Cotton"], tried: [product.label], supplies: ["Dish soap"])
  expect heading(tab) == "Rinse out the {residue_names([product])}"
}

test "cornstarch that was tried is rinsed out and dried before each of its goes, and after the last" {
  tab = ask(["Cooking oil"], ["Cotton", "Machine wash warm"], tried: ["Cornstarch"], supplies: [
    "Cornstarch",
  ])
  for number in 1..=11 {
    expect tab.is_visible("Step {number}")
    press_if_shown(tab, [patch_is_fine])
    match number {
      1 | 4 | 7 | 10 => follow(tab, "Rinse out the cornstarch", [rinsed])
      2 | 5 | 8 | 11 => follow(tab, air_dry, ["Spot: Fainter", no_other_mark])
      3 => follow(tab, "Cornstarch, for the grease", ["Spot: Fainter"])
      else => follow(tab, "Cornstarch again, for the grease", ["Spot: Fainter"])
    }
  }

  expect heading(tab) == "This one needs a cleaner"
}

test "what washes leave is rinsed out as laundry detergent, from the spot and one seam" {
  tab = ask(
    ["Cooking oil"],
    ["Cotton", "Machine wash warm"],
    tried: ["Hand wash", "Warm machine wash"],
    supplies: ["Dish soap"],
  )
  expect heading(tab) == "Rinse out the laundry detergent"
  expect tab.texts(css(".directions li")) == [
    "Run cold water through the spot from the back, for two minutes.",
    "Do the same on the inside seam that you’ll use for test patches. The laundry detergent can stay everywhere else.",
    "Press it between dry towels.",
  ]
  follow(tab, "Rinse out the laundry detergent", [patch_is_fine, rinsed])
  expect heading(tab) == "Dish soap, for the grease" and tab.is_visible("Step 2")
}

test "a wash's detergent is rinsed from the whole garment before it's all soaked in bleach" {
  tab = ask(
    ["Ballpoint ink"],
    ["Cotton", "Machine wash warm"],
    tried: ["Cold machine wash"],
    supplies: ["Oxygen bleach"],
  )
  follow(tab, "Rinse out the laundry detergent", [patch_is_fine, rinsed])
  expect heading(tab) == "Oxygen bleach, for the color"
  expect tab.texts(css(".directions li")) == [
    "If you haven’t yet, rinse the laundry detergent out of the whole garment, in cold water.",
    "Push the whole garment under, so that it soaks evenly.",
    "Leave it for 60 minutes.",
    "Lift it out, and squeeze it gently.",
  ]
}
