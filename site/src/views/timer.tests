import test_tabs { css, wait }
import ./person { ask, follow, patch_is_fine, press_each }

test "a wait is counted down, and the next step starts afresh" with test_tabs {
  tab = ask(["Cooking oil"], ["Cotton"], supplies: ["Dish soap"])
  follow(tab, "Scrape and blot")
  tab.click("Count down 5 minutes")
  wait(55.5s)
  expect tab.texts(css("[role=timer]")) == ["4:05"]

  press_each(tab, ["Reset", "Count down 5 minutes"])
  wait(299.5s)
  expect tab.texts(css("[role=timer]")) == ["0:01"]
  wait(1s)
  expect tab.is_visible("Time’s up.")

  follow(tab, "Dish soap, for the grease", [patch_is_fine, "Grease: Fainter"])
  expect tab.is_visible("Count down 5 minutes") and not tab.is_visible("Time’s up.")
}
