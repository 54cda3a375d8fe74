import test_tabs { css, open_tab }
import ../rules/treatments { steps }
import ./person { press_each }

test "the table puts the garment's fibers first, and explains a cross" with test_tabs {
  tab = open_tab("/")
  press_each(tab, ["2. Label", "Acetate", "Fiber table"])
  expect tab.texts(css("thead th"))[..3] == ["Treatment", "Acetate", "Cotton"]
  expect tab.texts(css("tbody tr:has(.own-fiber .banned) > :first-child")) == [
    "Warm iron", "White vinegar", "Rubbing alcohol", "Ammonia", "Acetone", "Oxygen bleach",
    "Hair dryer", "Cold machine wash", "Warm machine wash", "Tumble dryer",
  ]
  expect tab.count(css(".own-fiber .allowed")) == 11
  tab.click("No acetone on acetate")
  expect tab.is_visible("Acetone dissolves acetate.")
  tab.press("escape")
  expect tab.count(css("table")) == 0 and tab.is_checked("Acetate")
}

test "the table has a row for all that can be advised, and a cross for just what's banned"
    with test_tabs {
  tab = open_tab("/")
  tab.click("Fiber table")
  expect tab.texts(css("thead th"))[1..] == Fiber.all.map(fiber => Text(fiber.label))

  rows = tab.texts(css("tbody tr > :first-child"))
  for treatment in steps + [:hand_wash, :cold_wash, :warm_wash, :tumble_dry] {
    at = rows.find(treatment.label) else panic("there's no row for {treatment.name}")
    expect tab.texts(css("tbody tr:nth-child({at + 1}) :is(.allowed, .banned)"))
      == Fiber.all.map(fiber => Text(if ban(treatment, fiber) is none { "✓" } else { "✕" }))
  }
}
