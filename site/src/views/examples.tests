import test_tabs { BrowserTab, css, open_tab }
import ./person {
  air_dry, edit_details, finish_details, follow, heading, no_other_mark, patch_is_fine, press_each,
  press_if_shown, rinsed,
}

with test_tabs

test "the jacket's grease, protein and color are taken in turn" {
  tab = open_tab("/")
  tab.click("Gravy on a wool-blend jacket")
  expect tab.texts(css(".ahead")) == [
    "Scrape and blot",
    "Cornstarch",
    "Cold water",
    "White vinegar only once you’ve seen the protein gone",
    "Rinse",
    "Air drying",
  ]
}

test "the candle's wax is ironed only if its color is gone from dry cloth" {
  (answer, next) = each(
    ("Color: Gone", "Warm iron, for the wax"),
    ("Color: Fainter", "Rubbing alcohol again, for the color"),
    ("Color: Can’t tell", "This one needs a cleaner"),
  )
  tab = open_tab("/")
  tab.click("A red candle on a linen tablecloth")
  follow(tab, "Scrape and blot")
  follow(tab, "Rubbing alcohol, for the color", [patch_is_fine, "Color: Gone"])
  follow(tab, "Rinse out the rubbing alcohol", [patch_is_fine, rinsed])
  expect tab.texts(css(".held-back li")) == ["Warm iron would set any color that’s left."]
  follow(tab, air_dry, ["Wax: No change", answer, no_other_mark])
  expect heading(tab) == next
}

test "an example leaves nothing behind in the form" {
  tab = open_tab("/")
  press_each(tab, ["Red wine on a shirt, already salted", "Start over", "Forget it", "4. Supplies"])

  expect tab.count(css("input:checked")) == 0
}

test "an example that was edited leaves no supply ticked" {
  tab = open_tab("/")
  tab.click("Red wine on a shirt, already salted")
  edit_details(tab, ["No, none"])
  press_each(tab, ["Start over", "Forget it", "4. Supplies"])
  expect tab.count(css("input:checked")) == 0
}

test "whatever is done with an example, starting over brings back my own supplies" {
  tab = open_tab("/")
  press_each(tab, ["4. Supplies", "Glycerin", each(examples).title])
  for supply in ["Ice", "Glycerin"][..each(0..=2)] {
    tab.click("Edit details")
    press_if_shown(tab, ["No, none"])
    tab.reload()
    finish_details(tab, ["4. Supplies", supply])
  }

  expect supplies_after_starting_over(tab) == ["Glycerin"]

  // What's ticked for a stain of my own is mine, as ever.
  finish_details(tab, ["1. Spill", "Blood", "2. Label", "Cotton"])
  edit_details(tab, ["4. Supplies", "Ammonia"])
  expect supplies_after_starting_over(tab) == ["Glycerin", "Ammonia"]
}

fn supplies_after_starting_over(tab: BrowserTab) -> List<Text> {
  press_each(tab, ["Start over", "Forget it", "4. Supplies"])
  tab.texts(css("label:has(input:checked)"))
}

test "canceling an example's edit doesn't make its supplies mine" {
  tab = open_tab("/")
  press_each(tab, ["4. Supplies", "Glycerin", "Gravy on a wool-blend jacket"])
  press_each(tab, ["Edit details", "4. Supplies", "Ice", "Cancel"])
  expect supplies_after_starting_over(tab) == ["Glycerin"]
}
