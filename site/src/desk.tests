// Saving a stain, sharing it between tabs, and starting over.
import test_tabs { css, open_tab, wait }
import ./rules/samples { did, leading_to, spilled }
import ./rules/stains { Part }
import ./rules/treatments
import ./words/steps
import ./views/person {
  ask, blotted, by_part, edit_details, follow, heading, opened_at, opened_with, patch_changed,
  patch_is_fine, press_each, rinsed,
}

with test_tabs

test "two tabs share one stain, and it outlasts a reload" {
  first = ask(["Black coffee"], ["Cotton"])
  follow(first, "Scrape and blot")
  second = open_tab("/")
  second.click("Spot: Gone")
  follow(first, "Cold water, for the tannin", [patch_is_fine, "Tannin: Fainter"])
  expect heading(second) == "Cold water again, for the tannin" and second.is_disabled("Continue")
  first.reload()
  expect heading(first) == "Cold water again, for the tannin"
}

test "a soak's timer and a changed patch outlast a reload" {
  tab = ask(["Ballpoint ink"], ["Cotton", "Hand wash"], supplies: ["Oxygen bleach"])
  follow(tab, "Scrape and blot")
  tab.click("Count down 60 minutes")
  tab.close()
  wait(1200.5s)
  later = open_tab("/")
  expect later.texts(css("[role=timer]")) == ["40:00"]

  later.click(patch_changed)
  later.reload()
  expect later.is_checked(patch_changed) and later.count(css(".directions")) == 0
}

test "whatever is pressed on any step's card is still there after a reload, and in another tab" {
  step = each(treatments.steps)
  (tab, other) = (opened_at(leading_to(step)), open_tab("/"))
  if each(false, true) and tab.is_visible(by_part) { tab.click(by_part) }
  presses: List<Text> = [
    patch_is_fine,
    rinsed,
    "Count down {steps.minutes(step)} minutes",
    "Spot: Gone",
  ]
    + Part.all.map(part => "{part.label}: Gone")
    + ["Any other mark: Yes", patch_changed]
  shown = presses.filter(name => tab.is_visible(name))
  expect shown.is_empty() == (step == :blot)
  for name in shown {
    tab.click(name)
    before = tab.screen()
    tab.reload()
    expect tab.screen() == before and other.screen() == before
  }
}

test "the page works when what's saved is damaged, and when nothing can be saved" {
  tab = opened_with(`{"history": 7}`)
  tab.reload()
  tab.set_storage_full(true)
  tab.click("Gravy on a wool-blend jacket")
  follow(tab, "Scrape and blot")
  expect heading(tab) == "Cornstarch, for the grease"
}

test "the empty form says when a saved stain couldn't be read" {
  notice = "Your saved stain couldn’t be read, so the form is empty. If you had begun on it, tick all that you used under “Tried”."
  tab = open_tab("/")
  expect tab.count(css(".alert")) == 0
  tab.store(:local, "stain", each(`{"history": 7}`, `{"draft":{"spills":["tar"]}}`, `{"dra`))
  tab.reload()
  expect tab.texts(css(".alert, #heading")) == [notice, "What was spilled?"]

  press_each(tab, ["Gravy on a wool-blend jacket", "Start over", "Forget it"])
  expect tab.count(css(".alert")) == 0
}

test "answers and starting over still work when the storage fills up partway" {
  tab = open_tab("/")
  tab.click("Gravy on a wool-blend jacket")
  tab.set_storage_full(true)
  follow(tab, "Scrape and blot")
  follow(tab, "Cornstarch, for the grease", [patch_is_fine, "Grease: Gone"])
  expect heading(tab) == "Cold water, for the protein"
  press_each(tab, ["Start over", "Forget it"])
  expect heading(tab) == "What was spilled?"
}

test "a saved stain with no spill or no fiber gets no advice until that's put right" {
  var history = History { ..spilled(:coffee), log: [did(:blot)] }
  (topic, choice) = each(("1. Spill", "Black coffee"), ("2. Label", "Cotton"))
  if choice == "Cotton" { history.intake.garment.fibers = [] } else { history.intake.spills = [] }

  tab = opened_at(history)
  expect heading(tab) == "Some details are missing"
  expect tab.count(css(".directions, .ahead, .fetch, .note")) == 0
  edit_details(tab, [topic, choice])
  expect heading(tab) == "Cold water, for the tannin" and tab.is_visible("Step 2")
}

test "starting another stain asks first, and remembers only the supplies" {
  tab = ask(["Blood"], ["Leather"], tried: ["Salt"], supplies: ["Glycerin"])
  press_each(tab, ["Start another stain", "Keep it"])
  expect heading(tab) == "This one needs a cleaner"
  press_each(tab, ["Start another stain", "Forget it"])
  expect heading(tab) == "What was spilled?" and tab.count(css(".chip, .care-label")) == 0
  tab.click("3. Tried")
  expect not tab.is_checked("Salt")
  tab.click("Next")
  expect tab.is_checked("Glycerin")
}

test "a question that was left open can't forget a stain that another tab has begun since" {
  (first, second) = (blotted("Black coffee"), open_tab("/"))
  first.click("Start over")
  press_each(second, ["Start over", "Forget it", "Gravy on a wool-blend jacket", "Continue"])

  first.click("Forget it")
  expect heading(second) == "Cornstarch, for the grease"
  expect first.screen().contains("The stain has changed in another tab, so it was kept.")
}

test "no question that was left open loses what another tab has done since" {
  (opener, reply) =
    each(("Start over", "Forget it"), ("Skip this one", "No, none"), ("Stop here", "Yes, some has"))
  works: List<List<Str>> = [
    [patch_changed],
    [patch_is_fine, "Spot: Fainter", "Continue"],
    ["Edit details", "No, none", "Blood"],
    ["Start over", "Forget it", "Blood"],
  ]
  (first, second) = (blotted("Cooking oil", ["Dish soap"]), open_tab("/"))
  first.click(opener)
  expect first.is_visible(reply)
  press_each(second, each(works))
  before = second.screen()
  if first.is_visible(reply) { first.click(reply) }
  expect second.screen() == before
}

test "a tab that has missed a whole step changes nothing" {
  tab = blotted("Cooking oil", ["Dish soap"])
  follow(tab, "Dish soap, for the grease", [patch_is_fine, "Spot: Fainter"])
  press_each(tab, [patch_is_fine, "Spot: Gone"])
  seen = tab.stored(:local, "stain")
  tab.click("Continue")
  newer = tab.stored(:local, "stain")
  tab.store(:local, "stain", seen)
  tab.store(:local, "stain", newer, is_heard: false)
  tab.click(each(patch_changed, "Continue", "Skip this one", "Stop here", "Edit details"))
  expect tab.stored(:local, "stain") == newer and heading(tab) == "Rinse out the dish soap"
}
