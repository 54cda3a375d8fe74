// Editing the details of a stain that's being worked on, and canceling an edit.
import test_tabs { BrowserTab, css, open_tab, role }
import ../rules/history { History }
import ../rules/samples { Reply, answer, did, failed_patch, spilled }
import ../rules/stains { Spill }
import ../rules/treatments { Treatment }
import ./person {
  add_tea, air_dry, ask, at_blow_drying, at_dish_soap, blotted, blow_dry, coffee_that_came_out,
  cold_washing, copied_note, edit_details, finish_details, follow, heading, heading_after, no_heat,
  no_other_mark, opened_at, patch_changed, patch_is_fine, press_each, press_if_shown, rinsed,
  steps_listed,
}

with test_tabs

fn gravy_with_color_left() -> BrowserTab {
  tab = blotted("Gravy", ["Dish soap", "White vinegar"])
  follow(tab, "Dish soap, for the grease, protein and color", [
    patch_is_fine,
    "Grease: Gone",
    "Protein: Gone",
    "Color: No change",
  ])
  follow(tab, "Rinse out the dish soap", [patch_is_fine, rinsed])
  follow(tab, "White vinegar, for the color", [patch_is_fine, "Color: No change"])
  follow(tab, "Rinse out the white vinegar", [rinsed])
  follow(tab, air_dry, ["Grease: Gone", "Protein: Gone", "Color: No change", no_other_mark])
  expect heading(tab) == "This one needs a cleaner"
  tab
}

test "an edit that changes nothing keeps the ending and the note, even over a reload" {
  tab = gravy_with_color_left()
  before = copied_note(tab)
  press_each(tab, ["Edit details", "3. Tried"])
  expect tab.count(css("input:checked")) == 0
  tab.reload()
  finish_details(tab)
  expect heading(tab) == "This one needs a cleaner" and copied_note(tab) == before
  expect before.contains("May remain:\n  color\nSteps taken:") and steps_listed(tab).size == 6
}

test "a supply that's added is used from the next step on" {
  tab = gravy_with_color_left()
  edit_details(tab, ["4. Supplies", "Glycerin"])
  expect heading(tab) == "Glycerin, for the color" and tab.is_visible("Step 7")
  expect tab.texts(css(".parts li")) == ["Grease gone", "Protein gone", "Color still there"]
}

test "a product that's newly ticked as tried needs a rinse of its own" {
  tab = gravy_with_color_left()
  edit_details(tab, ["4. Supplies", "Glycerin", "3. Tried", "Bar soap"])
  expect tab.is_visible("Step 7")
  follow(tab, "Rinse out the bar soap", [rinsed])
  expect heading(tab) == "Glycerin, for the color" and tab.is_visible("Step 8")
}

test "a spill that's added brings back a part that was gone, and keeps heat away" {
  tab = coffee_that_came_out()
  add_tea(tab)
  expect tab.texts(css(".parts li")) == ["Tannin still there"]
  expect heading(tab) == "Cold water again, for the tannin" and tab.is_visible("Step 4")
  press_each(tab, ["Stop here", "No, none"])
  expect copied_note(tab).contains("May remain:\n  tannin\n")
  tab.click("No cleaner? You can still wash it cold")
  expect tab.texts(css(".directions li")) == cold_washing
}

test "a step stays in the plan and the note when a new fiber forbids it" {
  tab = blotted("Cooking oil", ["Enzyme detergent"])
  follow(tab, "Enzyme detergent, for the grease", [patch_is_fine, "Grease: Fainter"])
  edit_details(tab, ["No, none", "2. Label", "Wool"])
  expect tab.is_visible("Step 3")
  follow(tab, "Rinse out the enzyme detergent", [patch_is_fine, rinsed])
  expect steps_listed(tab) == ["Scrape and blot", "Enzyme detergent grease fainter", "Rinse"]
  follow(tab, air_dry, ["Grease: Fainter", no_other_mark])
  note = copied_note(tab)
  expect note.contains("cotton and wool") and note.contains("Enzyme detergent: grease fainter")
}

test "an edit gives a remedy no fourth go" {
  tab = blotted("Cooking oil", ["Dish soap"])
  for again in ["", " again", " again"] {
    follow(tab, "Dish soap{again}, for the grease", [patch_is_fine, "Grease: Fainter"])
  }

  edit_details(tab)
  expect tab.is_visible("Step 5")
  follow(tab, "Rinse out the dish soap", [patch_is_fine, rinsed])
  follow(tab, air_dry, ["Grease: Fainter", no_other_mark])
  expect heading(tab) == "This one needs a cleaner"
}

test "taking a spill away drops only the parts that no other spill has" {
  tab = gravy_with_color_left()
  edit_details(tab, ["Tomato sauce"])
  expect tab.texts(css(".parts li"))
    == ["Grease still there", "Protein gone", "Tannin still there", "Color still there"]
  edit_details(tab, ["No, none", role(:button, "Tomato sauce")])
  expect tab.texts(css(".parts li"))
    == ["Grease still there", "Protein gone", "Color still there", "Unknown mark may remain"]
}

test "water that's newly ticked as tried has to dry" {
  tab = gravy_with_color_left()
  edit_details(tab, ["3. Tried", "Cold water"])
  expect heading(tab) == air_dry and tab.is_visible("Step 7")
}

test "a changed patch rules its treatment out until it's unticked, and again if it changes again" {
  tab = blotted("Cooking oil", ["Dish soap"])
  follow(tab, "Dish soap, for the grease", [patch_changed])
  edit_details(tab, ["2. Label", "Linen"])
  expect heading(tab) == "Rinse out the dish soap"
  edit_details(tab, ["3. Tried", "Dish soap changed a test patch"])
  expect steps_listed(tab) == ["Scrape and blot", "Dish soap the test patch changed"]
  follow(tab, "Dish soap again, for the grease", [patch_changed])
  expect heading(tab) == "Rinse out the dish soap"
}

test "a changed patch that's unticked by a slip can be ticked again after Next and Back" {
  tab = blotted("Cooking oil", ["Dish soap"])
  follow(tab, "Dish soap, for the grease", [patch_changed])
  tick = "Dish soap changed a test patch"
  edit_details(tab, ["3. Tried", tick, "Next", "Back", tick])
  expect tab.texts(css(".ahead")) == ["Rinse", "Air drying"]
}

test "every box in the details can be put back as it was, after a look at another tab or a reload" {
  topic = each("2. Label", "3. Tried", "4. Supplies")
  var history = History { ..spilled(:gravy), log: [failed_patch(:dish_soap), did(:rinse)] }
  history.intake.tried = [:salt]
  history.intake.failed_patches = [:vinegar]
  tab = opened_at(history)
  before = tab.screen()

  press_each(tab, ["Edit details", topic])
  boxes = tab.texts(css("label:has(input[type=checkbox])"))
  expect not boxes.is_empty()
  for box in boxes { tab.click(role(:checkbox, box)) }
  if each(false, true) { tab.reload() } else { tab.click("1. Spill") }
  tab.click(topic)
  for box in boxes { tab.click(role(:checkbox, box)) }
  finish_details(tab)
  expect tab.screen() == before
}

test "unsent answers outlast an edit that changes nothing, but not one that adds a spill" {
  tab = blotted("Black coffee")
  follow(tab, "Cold water, for the tannin", [patch_is_fine, "Tannin: No change"])
  tab.click("Tannin: Gone")
  edit_details(tab)
  expect tab.is_checked("Tannin: Gone")
  add_tea(tab)
  expect heading(tab) == air_dry and not tab.is_checked("Tannin: Gone")
}

test "a rinse has to be confirmed again for a product that's ticked since" {
  tab = ask(["Cooking oil"], ["Cotton"], tried: ["Salt"])
  tab.click(rinsed)
  edit_details(tab, ["No, none", "3. Tried", "Bar soap"])
  expect heading(tab) == "Rinse out the salt and bar soap" and not tab.is_checked(rinsed)
}

test "no example is offered in place of a stain that's being edited" {
  tab = coffee_that_came_out()
  press_each(tab, ["Edit details", role(:button, "Black coffee")])
  expect not tab.is_visible("Gravy on a wool-blend jacket")
  finish_details(tab, ["Blood"])
  press_each(tab, ["Start over", "Forget it", "Gravy on a wool-blend jacket"])
  expect heading(tab) == "Scrape and blot" and steps_listed(tab).size == 0
}

test "two tabs share an edit, and either can finish it" {
  first = gravy_with_color_left()
  second = open_tab("/")
  press_each(first, ["Edit details", "3. Tried"])
  press_each(second, ["4. Supplies", "Glycerin"])
  first.click("Bar soap")
  second.click("Get advice")
  for tab in [first, second] {
    expect heading(tab) == "Rinse out the bar soap" and tab.is_visible("Step 7")
  }
}

test "an edit can't take away the last spill or the last fiber" {
  (topic, choice, complaint) = each(
    ("1. Spill", role(:button, "Black coffee"), "Pick at least one spill."),
    (
      "2. Label",
      role(:checkbox, "Cotton"),
      "Tick at least one fiber, or Unknown if you can’t tell.",
    ),
  )
  tab = blotted("Black coffee")
  edit_details(tab, ["No, none", topic, choice])
  expect tab.is_visible(complaint) and tab.count(css(".directions")) == 0
}

test "wherever the work has got to, an edit that changes nothing leaves the whole page as it was" (
  spill: Spill,
  tried: List<Treatment>,
  replies: List<Reply>,
  is_stopped: Bool,
  reloads: Bool,
) {
  set_time_limit(120s)
  var history = spilled(spill)
  history.intake.tried = tried
  for reply in replies { answer(edit history, reply) }
  history.is_stopped = is_stopped

  tab = opened_at(history)
  before = tab.screen()
  tab.click("Edit details")
  press_if_shown(tab, ["No, none", no_heat])
  if reloads { tab.reload() }
  finish_details(tab)
  expect tab.screen() == before
}

test "a fiber that's added late changes the advice, and what was used isn't forgotten" {
  tab = at_dish_soap()
  follow(tab, "Dish soap, for the grease", [patch_changed])
  press_each(tab, ["Edit details", "Next", "Wool", "Next"])
  expect not tab.is_checked("Dish soap") and tab.is_checked("Dish soap changed a test patch")
  expect heading_after(tab, ["Next", "Get advice"]) == "Rinse out the dish soap"
  expect heading_after(tab, [patch_is_fine, rinsed, "Continue"]) == air_dry
}

const notice = "You’re editing this stain’s details. Your steps are kept."

test "an edit says that the steps are kept, and a canceled one adds nothing" {
  tab = blotted("Black coffee")
  press_each(tab, ["Edit details", "No, none", "Gravy"])
  if each(false, true) { tab.reload() }
  expect tab.is_visible(notice)
  tab.click("Cancel")
  expect tab.is_visible("Step 2") and tab.is_focused(css("#heading"))
  follow(tab, "Cold water, for the tannin", [patch_is_fine, "Spot: Gone"])
  follow(tab, air_dry, ["Spot: Gone", "Any other mark: Yes"])
  expect copied_note(tab).contains("Spilled:\n  black coffee\n")

  press_each(tab, ["Start over", "Forget it"])
  expect not tab.is_visible(notice) and not tab.is_visible("Cancel")
}

test "a canceled edit leaves all that's saved as it was, even partway through a step" {
  tab = blotted("Cooking oil", ["Dish soap", "Enzyme detergent"])
  press_each(tab, ["Skip this one", "No, none", "Count down 20 minutes", "Spot: Fainter"])

  patch = each("", patch_is_fine, patch_changed)
  if patch != "" { tab.click(patch) }
  before = tab.stored(:local, "stain")
  tab.click("Edit details")
  if patch == "" { tab.click("No, none") }
  press_each(tab, [
    role(:button, "Cooking oil"), "3. Tried", "Salt", "4. Supplies", "Ice", "Cancel",
  ])

  expect tab.stored(:local, "stain") == before
  expect heading(tab) == "Enzyme detergent, for the grease" and tab.is_visible("Step 2")
}

test "a canceled edit returns to a dry check as it was left, and its other mark still counts" {
  tab = blotted("White candle", ["Ice"])
  follow(tab, "Ice, for the wax", [patch_is_fine, "Spot: No change"])
  press_each(tab, ["Spot: No change", "Any other mark: Yes"])
  before = tab.stored(:local, "stain")
  press_each(tab, ["Edit details", "4. Supplies", "Warm iron"])
  if each(false, true) { tab.reload() }
  tab.click("Cancel")
  expect tab.stored(:local, "stain") == before
  expect tab.is_visible("Step 3") and tab.is_checked("Any other mark: Yes")
  tab.click("Stop here")
  expect copied_note(tab).contains("May remain:\n  wax and an unknown mark\n")
}

test "another tab can cancel an edit, and the next edit starts from the details as they were" {
  (first, second) = (blotted("Black coffee"), open_tab("/"))
  press_each(first, ["Edit details", "No, none", "Gravy"])
  second.click("Cancel")
  finish_details(first, ["Edit details", "No, none"])
  expect second.texts(css(".parts li")) == ["Tannin still there"]
}

test "a canceled edit returns to a blow-drying that wasn't begun, with its other mark" {
  tab = at_blow_drying()
  press_each(tab, ["Any other mark: Yes", "Edit details", no_heat, "Cancel"])
  expect heading(tab) == blow_dry and tab.is_visible("Step 4")
  expect tab.is_checked("Any other mark: Yes")
}
