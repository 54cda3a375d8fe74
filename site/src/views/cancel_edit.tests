// Canceling an edit of the details.
import test_tabs { css, open_tab, role }
import ./person {
  air_dry, at_blow_drying, blotted, blow_dry, copied_note, finish_details, follow, heading, no_heat,
  patch_changed, patch_is_fine, press_each,
}

with test_tabs

const notice = "You’re editing this stain’s details. Your steps are kept."

test "an edit says that the steps are kept, and a canceled one adds nothing" {
  tab = blotted("Black coffee")
  press_each(tab, ["Edit details", "No, none", "Gravy"])
  if each(false, true) { tab.reload() }
  expect tab.is_visible(notice)
  tab.click("Cancel")
  expect tab.is_visible("Step 2") and tab.is_focused(css("#heading"))
  follow(tab, "Cold water, for the tannin", [patch_is_fine, "Spot: Gone"])
  follow(tab, air_dry, ["Spot: Gone", "Any other mark: Yes"])
  expect copied_note(tab).contains("Spilled:\n  black coffee\n")

  press_each(tab, ["Start over", "Forget it"])
  expect not tab.is_visible(notice) and not tab.is_visible("Cancel")
}

test "a canceled edit leaves all that's saved as it was, even partway through a step" {
  tab = blotted("Cooking oil", ["Dish soap", "Enzyme detergent"])
  press_each(tab, ["Skip this one", "No, none", "Count down 20 minutes", "Spot: Fainter"])

  patch = each("", patch_is_fine, patch_changed)
  if patch != "" { tab.click(patch) }
  before = tab.stored(:local, "stain")
  tab.click("Edit details")
  if patch == "" { tab.click("No, none") }
  press_each(tab, [
    role(:button, "Cooking oil"), "3. Tried", "Salt", "4. Supplies", "Ice", "Cancel",
  ])

  expect tab.stored(:local, "stain") == before
  expect heading(tab) == "Enzyme detergent, for the grease" and tab.is_visible("Step 2")
}

test "a canceled edit returns to a dry check as it was left, and its other mark still counts" {
  tab = blotted("White candle", ["Ice"])
  follow(tab, "Ice, for the wax", [patch_is_fine, "Spot: No change"])
  press_each(tab, ["Spot: No change", "Any other mark: Yes"])
  before = tab.stored(:local, "stain")
  press_each(tab, ["Edit details", "4. Supplies", "Warm iron"])
  if each(false, true) { tab.reload() }
  tab.click("Cancel")
  expect tab.stored(:local, "stain") == before
  expect tab.is_visible("Step 3") and tab.is_checked("Any other mark: Yes")
  tab.click("Stop here")
  expect copied_note(tab).contains("May remain:\n  wax and an unknown mark\n")
}

test "another tab can cancel an edit, and the next edit starts from the details as they were" {
  (first, second) = (blotted("Black coffee"), open_tab("/"))
  press_each(first, ["Edit details", "No, none", "Gravy"])
  second.click("Cancel")
  finish_details(first, ["Edit details", "No, none"])
  expect second.texts(css(".parts li")) == ["Tannin still there"]
}

test "a canceled edit returns to a blow-drying that wasn't begun, with its other mark" {
  tab = at_blow_drying()
  press_each(tab, ["Any other mark: Yes", "Edit details", no_heat, "Cancel"])
  expect heading(tab) == blow_dry and tab.is_visible("Step 4")
  expect tab.is_checked("Any other mark: Yes")
}
