import test_tabs { css, open_tab }

test "the table puts the garment's fibers first, and explains a cross" with test_tabs {
  tab = open_tab("/")
  for name in ["2. Label", "Acetate", "Fiber table"] { tab.click(name) }
  expect tab.texts(css("thead th"))[..3] == ["Treatment", "Acetate", "Cotton"]
  expect tab.texts(css("tbody tr:has(.own-fiber .banned) > :first-child")) == [
    "Warm iron", "White vinegar", "Rubbing alcohol", "Ammonia", "Acetone", "Oxygen bleach",
    "Cold machine wash", "Warm machine wash", "Tumble dryer",
  ]
  expect tab.count(css(".own-fiber .allowed")) == 11
  tab.click("No acetone on acetate")
  expect tab.is_visible("Acetone dissolves acetate.")
  tab.press("escape")
  expect tab.count(css("table")) == 0 and tab.is_checked("Acetate")
}
