import test_tabs { css, open_tab }
import ./views/person { air_dry, follow, heading, no_other_mark, patch_is_fine, press_each, rinsed }

with test_tabs

test "README.md's example runs as it's shown" {
  tab = open_tab("/")
  press_each(tab, ["Cooking oil", "Next", "Cotton", "Machine wash warm", "Next", "Next"])
  press_each(tab, ["Dish soap", "Get advice"])
  follow(tab, "Scrape and blot")
  follow(tab, "Dish soap, for the grease", [patch_is_fine, "Spot: Gone"])
  follow(tab, "Rinse out the dish soap", [patch_is_fine, rinsed])
  follow(tab, air_dry, ["Spot: Gone", no_other_mark])
  expect heading(tab) == "It’s out. Now wash it."
  expect tab.texts(css(".directions li"))[0].starts_with("Machine wash warm")
}

test "every screen fits a phone" {
  set_time_limit(120s)
  tab = open_tab("/")
  tab.resize(360, 740)
  for name in [
    "Chocolate", "Next", "Cotton", "Next", "Next", "Dish soap", "Get advice", "Continue",
    "Edit details", "No, none", "Cancel", "Stop here", "No, none",
  ] {
    tab.click(name)
    expect not tab.overflows_horizontally(css("html"))
  }
}

test "random presses never break the page" {
  set_time_limit(120s)
  tab = open_tab("/")
  tab.click(each("Gravy", "Gravy on a wool-blend jacket", "Red wine on a shirt, already salted"))
  tab.run_random_steps(120)
}
