// What a person does with the page, for the page tests to share.
import json
import test_tabs { BrowserTab, css, open_tab, role }
import ../rules/history { History }
import ../rules/stains { Part }

// Answers the opening questions. Each list has the labels of the choices to press.
pub fn ask(spills: [Str], label: [Str], tried: [Str] = [], supplies: [Str] = []) -> BrowserTab {
  tab = open_tab("/")
  for spill in spills { pick_spill(tab, spill) }
  tab.click("Next")
  for choices in [label, tried] {
    press_each(tab, choices)
    tab.click("Next")
  }

  press_each(tab, supplies)
  tab.click("Get advice")
  tab
}

// Only the common spills have a button.
fn pick_spill(tab: BrowserTab, spill: Str) {
  if tab.is_visible(spill) { return tab.click(spill) }
  tab.type(css("#spill-search"), spill)
  tab.click(role(:option, spill))
}

// A tab whose browser has this text as its saved stain.
pub fn opened_with(saved: Str) -> BrowserTab {
  tab = open_tab("/")
  tab.store(:local, "stain", saved)
  tab
}

pub fn opened_at(history: History) -> BrowserTab { opened_with(saved_text(history)) }

pub fn saved_text(history: History) -> Text { `{"history":` + json.encode(history) + `}` }

pub const patch_is_fine = "No, it’s the same"
pub const patch_changed = "Yes, it changed"
pub const rinsed = "No suds, powder or smell are left"
pub const no_other_mark = "Any other mark: No"
pub const used_heat = "Yes, I used it"
pub const no_heat = "No, I didn’t"
pub const by_part = "Answer part by part"
pub const whole_spot = "Answer for the whole spot"

// The headings of a dry check of damp cloth.
pub const air_dry = "Let it dry, then look again"
pub const blow_dry = "Blow-dry the spot, then look again"

pub const cold_washing: List<Text> = [
  "Machine wash cold, on a gentle cycle, with a mild detergent that has no enzymes or bleach. Rinse well.",
  "Lay it flat to dry in the air. Don’t tumble dry it.",
  "Don’t iron it.",
]

pub const five_supplies: List<Str> = [
  "Dish soap", "Enzyme detergent", "White vinegar", "Rubbing alcohol", "Oxygen bleach",
]

pub fn heading(tab: BrowserTab) -> Text { tab.texts(css("#heading")).join(" | ") }

pub fn steps_listed(tab: BrowserTab) -> List<Text> { tab.texts(css(".done")) }

// A stain on cotton that takes a warm wash, at its second step.
pub fn blotted(spill: Str, supplies: [Str] = []) -> BrowserTab {
  tab = ask([spill], ["Cotton", "Machine wash warm"], supplies: supplies)
  follow(tab, "Scrape and blot")
  tab
}

// Checks which step is showing, answers its questions and goes on. To answer about a part that
// isn't showing, it swaps to part by part.
pub fn follow(tab: BrowserTab, step: Str, answers: [Str] = []) {
  expect heading(tab) == step
  for answer in answers {
    is_about_part = Part.all.any(part => answer.starts_with("{part.label}: "))
    if is_about_part and not tab.is_visible(answer) { tab.click(by_part) }
    tab.click(answer)
  }

  tab.click("Continue")
}

pub fn press_each(tab: BrowserTab, names: [Str]) {
  for name in names { tab.click(name) }
}

pub fn press_if_shown(tab: BrowserTab, names: [Str]) {
  for name in names {
    if tab.is_visible(name) { tab.click(name) }
  }
}

// Presses these in the opening questions, and then asks for advice.
pub fn finish_details(tab: BrowserTab, presses: [Str] = []) {
  press_each(tab, presses)
  press_each(tab, ["4. Supplies", "Get advice"])
}

pub fn edit_details(tab: BrowserTab, presses: [Str] = []) {
  tab.click("Edit details")
  finish_details(tab, presses)
}

pub fn copied_note(tab: BrowserTab) -> Text {
  tab.click("Copy the note")
  tab.copied() else panic("the note wasn't copied")
}

pub fn heading_after(tab: BrowserTab, presses: [Str]) -> Text {
  press_each(tab, presses)
  heading(tab)
}

pub fn at_dish_soap() -> BrowserTab {
  tab = ask(["Cooking oil"], ["Cotton", "Hand wash"], supplies: ["Dish soap", "Enzyme detergent"])
  follow(tab, "Scrape and blot")
  tab
}

pub fn soap_and_rinse(tab: BrowserTab, next_number: Int = 4) {
  follow(tab, "Dish soap, for the wax", [patch_is_fine, "Spot: Gone"])
  follow(tab, "Rinse out the dish soap", [patch_is_fine, rinsed])
  expect tab.is_visible("Step {next_number}")
}

pub fn at_blow_drying() -> BrowserTab {
  tab = blotted("White candle", ["Dish soap", "Hair dryer"])
  soap_and_rinse(tab)
  tab
}

pub fn expect_only_a_cold_wash(tab: BrowserTab) {
  expect tab.has_text(css(".alert"), "Keep it out of the dryer")
  tab.click("No cleaner? You can still wash it cold")
  expect tab.texts(css(".directions li")) == cold_washing
}

pub fn coffee_that_came_out() -> BrowserTab {
  tab = blotted("Black coffee")
  follow(tab, "Cold water, for the tannin", [patch_is_fine, "Tannin: Gone"])
  follow(tab, air_dry, ["Tannin: Gone", no_other_mark])
  expect heading(tab) == "It’s out. Now wash it."
  tab
}

pub fn add_tea(tab: BrowserTab) {
  tab.click("Edit details")
  tab.type(css("#spill-search"), "tea")
  tab.click(role(:option, "Tea"))
  finish_details(tab)
}
