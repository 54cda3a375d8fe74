import test_tabs { css, open_tab }

with test_tabs

test "every screen fits a phone" {
  set_time_limit(120s)
  tab = open_tab("/")
  tab.resize(360, 740)
  for name in [
    "Chocolate", "Next", "Cotton", "Next", "Next", "Dish soap", "Get advice", "Continue",
    "Edit details", "No, none", "Cancel", "Stop here", "No, none",
  ] {
    tab.click(name)
    expect not tab.overflows_horizontally(css("html"))
  }
}

test "random presses never break the page" {
  set_time_limit(120s)
  tab = open_tab("/")
  tab.click(each("Gravy", "Gravy on a wool-blend jacket", "Red wine on a shirt, already salted"))
  tab.run_random_steps(120)
}
