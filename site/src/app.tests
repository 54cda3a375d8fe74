import test_tabs { css, open_tab }
import ./views/person { follow, heading, opened_with, patch_is_fine, press_each }

with test_tabs

test "every screen fits a phone" {
  set_time_limit(120s)
  tab = open_tab("/")
  tab.resize(360, 740)
  for name in [
    "Chocolate", "Next", "Cotton", "Next", "Next", "Dish soap", "Get advice", "Continue",
    "Edit details", "No, none", "Cancel", "Stop here", "No, none",
  ] {
    tab.click(name)
    expect not tab.overflows_horizontally(css("html"))
  }
}

test "the page works when what's saved is damaged, and when nothing can be saved" {
  tab = opened_with(`{"history": 7}`)
  tab.reload()
  tab.set_storage_full(true)
  tab.click("Gravy on a wool-blend jacket")
  follow(tab, "Scrape and blot")
  expect heading(tab) == "Cornstarch, for the grease"
}

test "the empty form says when a saved stain couldn't be read" {
  notice = "Your saved stain couldn’t be read, so the form is empty. If you had begun on it, tick all that you used under “Tried”."
  tab = open_tab("/")
  expect tab.count(css(".alert")) == 0
  tab.store(:local, "stain", each(`{"history": 7}`, `{"draft":{"spills":["tar"]}}`, `{"dra`))
  tab.reload()
  expect tab.texts(css(".alert, #heading")) == [notice, "What was spilled?"]

  press_each(tab, ["Gravy on a wool-blend jacket", "Start over", "Forget it"])
  expect tab.count(css(".alert")) == 0
}

test "answers and starting over still work when the storage fills up partway" {
  tab = open_tab("/")
  tab.click("Gravy on a wool-blend jacket")
  tab.set_storage_full(true)
  follow(tab, "Scrape and blot")
  follow(tab, "Cornstarch, for the grease", [patch_is_fine, "Grease: Gone"])
  expect heading(tab) == "Cold water, for the protein"
  press_each(tab, ["Start over", "Forget it"])
  expect heading(tab) == "What was spilled?"
}

test "random presses never break the page" {
  set_time_limit(120s)
  tab = open_tab("/")
  tab.click(each("Gravy", "Gravy on a wool-blend jacket", "Red wine on a shirt, already salted"))
  tab.run_random_steps(120)
}
