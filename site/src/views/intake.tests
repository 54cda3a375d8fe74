import test_tabs { css, open_tab, role }
import ./person { ask, heading, press_each }

with test_tabs

test "the four questions come in turn" {
  tab = open_tab("/")
  var asked = tab.texts(css("h2"))
  for _ in 0..3 {
    tab.click("Next")
    asked += tab.texts(css("h2"))
  }

  expect asked == [
    "What was spilled?",
    "What does the care label say?",
    "What has been tried?",
    "Which supplies are at hand?",
  ]
  tab.click("Back")
  expect tab.is_focused(css("h2", text: "What has been tried?"))
}

test "spills are picked from the tiles or by a search, and a second press drops one" {
  tab = open_tab("/")
  for name in ["Gravy", "Blood", "Gravy"] { tab.click(role(:button, name)) }
  tab.type(css("#spill-search"), "turmeric")
  tab.click(role(:option, "Curry"))
  expect tab.texts(css(".chip")) == ["Blood ×", "Curry ×"]
}

test "a half-filled form outlasts a reload" {
  tab = open_tab("/")
  press_each(tab, ["2. Label", "Wool", "Nylon", "Nylon", "Hand wash"])
  tab.reload()
  tab.click("2. Label")
  expect tab.is_checked("Wool") and tab.is_checked("Hand wash") and not tab.is_checked("Nylon")
}

test "the drawing takes the spills apart, and repeats the label" {
  tab = open_tab("/")
  expect tab.is_visible("Pick a spill to see what it’s made of.")
  press_each(tab, ["Gravy", "Black coffee", "Next", "Wool", "Nylon", "Dry clean", "Do not iron"])

  expect tab.texts(css(".parts li")) == ["Grease", "Protein", "Tannin", "Color"]
  expect tab.count(css(".blob")) == 4 and tab.count(css(".stain path")) == 2
  expect tab.texts(css(".care-label li")) == ["Wool · Nylon", "Dry clean", "Do not iron"]
  tab.type(css("#shade"), "Navy")
  expect tab.attribute(css(".cloth"), "fill") == "#3b4d78"
}

test "what can have been tried is in two lists, and neither has ice or the hair dryer" {
  tab = open_tab("/")
  tab.click("3. Tried")
  expect tab.texts(css("legend")) == ["Products", "Water, washing and heat"]
  expect tab.texts(css("fieldset:first-of-type label")) == [
    "Cornstarch", "Dish soap", "Enzyme detergent", "Glycerin", "White vinegar", "Rubbing alcohol",
    "Ammonia", "Acetone", "Hydrogen peroxide", "Oxygen bleach", "Salt", "Baking soda", "Bar soap",
    "Chlorine bleach", "Other stain remover",
  ]
  expect tab.texts(css("fieldset:last-of-type label")) == [
    "Cold water", "Warm iron", "Hand wash", "Cold machine wash", "Warm machine wash",
    "Tumble dryer", "Hot water",
  ]
}

test "there's no advice without a spill and a fiber" {
  tab = ask([], [])
  expect heading(tab) == "What was spilled?" and tab.is_visible("Pick at least one spill.")
  tab.click("Blood")
  expect not tab.is_visible("Pick at least one spill.")
  press_each(tab, ["4. Supplies", "Get advice"])
  expect tab.is_visible("Tick at least one fiber, or Unknown if you can’t tell.")
  press_each(tab, ["Unknown", "4. Supplies", "Get advice"])
  expect heading(tab) == "Scrape and blot"
}
