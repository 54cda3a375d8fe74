// Leaving a step before it's finished, in its own tab or from another.
import test_tabs { BrowserTab, css, open_tab }
import ../rules/planner { next_step }
import ../rules/samples { did, leading_to }
import ../rules/treatments { Treatment, steps, supplies }
import ./detour_buttons { Detour }
import ./person {
  air_dry, ask, at_blow_drying, at_dish_soap, blotted, blow_dry, copied_note, edit_details,
  expect_only_a_cold_wash, finish_details, follow, heading, heading_after, no_heat, no_other_mark,
  opened_at, patch_changed, patch_is_fine, press_each, press_if_shown, rinsed, steps_listed,
  used_heat, whole_spot,
}

with test_tabs

test "a product that was never used is skipped without a rinse" {
  tab = at_dish_soap()
  expect heading_after(tab, ["Skip this one", "Cancel"]) == "Dish soap, for the grease"
  expect heading_after(tab, ["Skip this one", "No, none"]) == "Enzyme detergent, for the grease"
}

test "a product that touched the cloth is rinsed out before the next" {
  tab = at_dish_soap()
  expect heading_after(tab, ["Skip this one", "Yes, some has"]) == "Rinse out the dish soap"
  expect not tab.is_visible("Skip this one")
  expect heading_after(tab, [patch_is_fine, rinsed, "Continue"])
    == "Enzyme detergent, for the grease"
}

test "a tested patch counts as touching the cloth" {
  expect heading_after(at_dish_soap(), [patch_is_fine, "Skip this one"])
    == "Rinse out the dish soap"
}

test "stopping keeps a changed patch, rinses first, and can be taken back" {
  tab = at_dish_soap()
  expect heading_after(tab, [patch_changed, "Stop here"]) == "Rinse out the dish soap"
  expect heading_after(tab, [patch_is_fine, rinsed, "Continue"]) == "Over to a cleaner"
  expect tab.texts(css(".note dd")).has("Dish soap: the test patch changed")
  expect heading_after(tab, ["Keep trying"]) == "Enzyme detergent, for the grease"
}

test "fixing answers from the middle of a step goes to the one before, and keeps the product" {
  tab = ask(["Black coffee"], ["Cotton"], supplies: ["Dish soap"])
  follow(tab, "Scrape and blot")
  follow(tab, "Cold water, for the tannin", [patch_is_fine, "Tannin: No change"])
  press_each(tab, ["Fix last answers", "Yes, some has"])
  follow(tab, "Cold water, for the tannin", [patch_is_fine, "Tannin: Gone"])
  expect heading(tab) == "Rinse out the dish soap"
}

test "cold water that's left halfway has to dry before any cornstarch" {
  tab = ask(["Gravy"], ["Cotton", "Machine wash warm"])
  follow(tab, "Scrape and blot")
  tab.click(patch_is_fine)
  edit_details(tab, ["4. Supplies", "Cornstarch"])
  expect steps_listed(tab) == ["Scrape and blot", "Cold water started but not finished"]
  follow(tab, "Cold water again, for the protein", [patch_is_fine, "Protein: Gone"])
  follow(tab, air_dry, ["Grease: No change", "Protein: Gone", "Color: No change", no_other_mark])
  expect heading(tab) == "Cornstarch, for the grease" and tab.is_visible("Step 5")
}

test "cold water that was never begun isn't recorded" {
  tab = ask(["Gravy"], ["Cotton", "Machine wash warm"])
  press_each(tab, ["Continue", "Edit details"])
  expect tab.is_visible("Has any cold water touched the garment in this step?")
  expect heading_after(tab, ["No, none", "4. Supplies", "Cornstarch", "Get advice"])
    == "Cornstarch, for the grease"
}

test "a step that's left halfway for an edit is recorded" {
  tab = blotted("Cooking oil", ["Dish soap"])
  edit_details(tab, ["Yes, some has"])
  expect steps_listed(tab) == ["Scrape and blot", "Dish soap started but not finished"]
}

test "three starts at the patch don't use up a remedy" {
  tab = blotted("Cooking oil", ["Dish soap"])
  for _ in 0..3 {
    tab.click(patch_is_fine)
    edit_details(tab)
  }

  expect heading(tab) == "Dish soap again, for the grease" and tab.is_visible("Step 5")
}

test "any wet step that's left halfway leaves the cloth damp" {
  step = each(steps.filter(wet => wet.is_wet()))
  var history = leading_to(step)

  // After a powder, the rinse is the first thing to wet the cloth.
  if step == :rinse { history.log = [did(:cornstarch)] }
  tab = opened_at(history)
  presses: List<Str> = each([patch_is_fine, "Edit details"], ["Edit details", "Yes, some has"])
  finish_details(tab, presses + ["Tomato sauce"])
  expect steps_listed(tab).last() == "{step.label} started but not finished"
  expect tab.texts(css(".held-back li")).has("Cornstarch only works on dry cloth.")
}

test "the note names a hair dryer that was used before stopping" {
  tab = at_blow_drying()
  tab.click("Stop here")
  expect tab.is_visible("Have you used the hair dryer on the garment in this step?")
  tab.click(used_heat)
  expect copied_note(tab).contains("  Rinse\n  Hair dryer: started but not finished\nPlease:")
}

test "a hair dryer that was used and then skipped is listed, and has dried nothing" {
  tab = at_blow_drying()
  press_each(tab, ["Skip this one", used_heat])
  expect steps_listed(tab)[3..] == ["Hair dryer started but not finished"]
  expect heading(tab) == air_dry and tab.is_visible("Step 5")
  expect tab.texts(css(".comparison")) == ["Compare it with the original stain."]
}

test "a hair dryer that was used stays listed when an edit takes it away, or is canceled" {
  tab = at_blow_drying()
  press_each(tab, ["Edit details", used_heat, "2. Label", "Unknown"])
  is_canceled = each(false, true)
  if is_canceled { tab.click("Cancel") } else { finish_details(tab) }
  expect heading(tab) == if is_canceled { blow_dry } else { air_dry }
  expect steps_listed(tab)[3..] == ["Hair dryer started but not finished"]
}

test "a blow-drying that's stopped at another mark is recorded as one" {
  tab = at_blow_drying()
  press_each(tab, ["Any other mark: Yes", "Stop here", used_heat])
  expect copied_note(tab).contains("  Hair dryer: started but not finished\n")
  tab.click("Keep trying")
  expect heading(tab) == air_dry
}

test "a mark that's reported just before stopping still keeps heat away" {
  tab = ask(["Black coffee"], ["Cotton", "Machine wash warm"])
  follow(tab, "Scrape and blot")
  follow(tab, "Cold water, for the tannin", [patch_is_fine, "Tannin: Gone"])
  follow(tab, air_dry, ["Tannin: Gone", no_other_mark])
  edit_details(tab, ["3. Tried", "Cold water"])
  press_each(tab, ["Any other mark: {each("Yes", "Can’t tell")}", "Stop here"])
  expect heading(tab) == "Over to a cleaner"
  expect_only_a_cold_wash(tab)

  tab.click("Keep trying")
  follow(tab, air_dry, [no_other_mark])
  expect heading(tab) == "It’s out. Now wash it."
}

test "a mark that's reported just before an edit keeps the iron away until a dry check says No" {
  tab = blotted("White candle", ["Ice"])
  follow(tab, "Ice, for the wax", [patch_is_fine, "Spot: No change"])
  press_each(tab, ["Spot: No change", "Any other mark: Yes"])
  edit_details(tab, ["4. Supplies", "Warm iron"])
  expect steps_listed(tab)[2..] == ["Air drying started but not finished"]
  expect tab.is_visible("Step 4")
  if each(false, true) {
    follow(tab, "Look again in daylight", ["Spot: No change", "Any other mark: Yes"])
    expect heading(tab) == "This one needs a cleaner"
    expect copied_note(tab).contains("May remain:\n  wax and an unknown mark\n")
  } else {
    follow(tab, "Look again in daylight", ["Spot: No change", no_other_mark])
    expect heading(tab) == "Warm iron, for the wax" and tab.is_visible("Step 5")
  }
}

test "a product that touched the cloth isn't forgotten when an edit is canceled" {
  tab = blotted("Cooking oil", ["Dish soap", "Enzyme detergent"])
  presses: List<Str> = each(
    ["Edit details", "Yes, some has", "Cancel", "Skip this one", "No, none"],
    [patch_is_fine, "Edit details", "Cancel", "Skip this one"],
  )
  press_each(tab, presses)
  expect heading(tab) == "Rinse out the dish soap"
}

test "an iron that was left halfway still has its three goes" {
  tab = blotted("White candle", ["Warm iron"])
  press_each(tab, ["Stop here", used_heat, "Keep trying"])
  expect steps_listed(tab) == ["Scrape and blot", "Warm iron started but not finished"]
  for number in 3..=5 {
    expect tab.is_visible("Step {number}")
    follow(tab, "Warm iron again, for the wax", [patch_is_fine, "Spot: Fainter"])
  }

  expect heading(tab) == "Look again in daylight" and tab.is_visible("Step 6")
}

test "the rinse that comes before stopping has no number, and the note lists it" {
  tab = blotted("Cooking oil", ["Dish soap"])
  press_each(tab, [patch_is_fine, "Stop here"])
  expect tab.texts(css(".eyebrow")) == ["Before you stop"]
  expect tab.is_visible("Keep trying") and not tab.is_visible("Stop here")
  follow(tab, "Rinse out the dish soap", [patch_is_fine, rinsed])
  expect heading(tab) == "Over to a cleaner"
  expect copied_note(tab).contains(
    "Steps taken:\n  Scrape and blot\n  Dish soap: started but not finished\n  Rinse\nPlease:"
  )
}

test "the note names an iron that was left halfway for an edit" {
  tab = blotted("White candle", ["Warm iron"])
  press_each(tab, [patch_is_fine, "Spot: Fainter"])
  edit_details(tab, ["Gravy"])
  expect heading(tab) == "Cold water, for the protein" and tab.is_visible("Step 3")
  press_each(tab, ["Stop here", "No, none"])
  expect copied_note(tab)
    .contains("Steps taken:\n  Scrape and blot\n  Warm iron: started but not finished\nPlease:")
}

// The first tab is at the ammonia, and the second is fixing the cold water's answers.
fn ammonia_and_open_fix() -> (BrowserTab, BrowserTab) {
  first = blotted("Blood", ["Ammonia", "White vinegar"])
  follow(first, "Cold water, for the protein", [patch_is_fine, "Spot: No change"])
  expect heading(first) == "Ammonia, for the protein"
  second = open_tab("/")
  press_each(second, ["Fix last answers", "No, none"])
  (first, second)
}

test "a fix in a second tab keeps a product that was begun in the first" {
  (first, second) = ammonia_and_open_fix()
  first.click(patch_is_fine)
  follow(second, "Cold water, for the protein", [patch_is_fine, "Protein: Gone"])
  for tab in [first, second] {
    expect heading(tab) == "Rinse out the ammonia"
    expect steps_listed(tab)[2..] == ["Ammonia started but not finished"]
  }

  follow(first, "Rinse out the ammonia", [rinsed])
  expect heading(second) == "White vinegar, for the color"
}

test "a fix in a second tab keeps a patch that changed in the first" {
  (first, second) = ammonia_and_open_fix()
  first.click(patch_changed)
  follow(second, "Cold water, for the protein", [patch_is_fine, "Protein: No change"])
  expect steps_listed(first)[2..] == ["Ammonia the test patch changed"]
  expect first.is_visible("Step 4")
  follow(first, "Rinse out the ammonia", [rinsed])
  expect first.texts(css(".ahead")) == ["Air drying"]
  expect first.texts(css(".held-back li")).has("Ammonia changed the test patch.")
}

test "a fix asks again about a product that may have been begun since it was opened" {
  (answer, next) =
    each(("Yes, some has", "Rinse out the ammonia"), ("No, none", "White vinegar, for the color"))
  (first, second) = ammonia_and_open_fix()
  first.click("Count down 5 minutes")
  follow(second, "Cold water, for the protein", [patch_is_fine, "Protein: Gone"])
  expect second.is_visible("Has any ammonia touched the garment in this step?")
  second.click("Cancel")
  expect first.count(css("[role=timer]")) == 1
  press_each(second, ["Continue", answer])
  expect heading(first) == next and heading(second) == next
}

test "a fix is dropped if its Yes finds that another tab has moved on" {
  (first, second) = ammonia_and_open_fix()
  first.click("Count down 5 minutes")
  seen = first.stored(:local, "stain")
  follow(first, "Ammonia, for the protein", [patch_is_fine, "Spot: Fainter"])
  newer = first.stored(:local, "stain")
  second.store(:local, "stain", seen)
  follow(second, "Cold water, for the protein", [patch_is_fine, "Spot: Gone"])
  second.store(:local, "stain", newer, is_heard: false)
  second.click("Yes, some has")
  expect second.stored(:local, "stain") == newer
  expect heading(second) == "Ammonia again, for the protein" and second.is_visible("Step 4")
}

test "an open fix moves on to a step that another tab finishes, and asks about the one after it" {
  (first, second) = ammonia_and_open_fix()
  expect second.is_visible("Your answers to step 2")
  follow(first, "Ammonia, for the protein", [patch_is_fine, "Spot: Fainter"])
  expect second.is_visible("Your answers to step 3")
  follow(second, "Ammonia, for the protein", [patch_is_fine, "Spot: Gone"])
  expect second.is_visible("Has any ammonia touched the garment in this step?")
  second.click("No, none")
  for tab in [first, second] {
    expect heading(tab) == "Rinse out the ammonia" and tab.is_visible("Step 4")
    expect steps_listed(tab)[2..] == ["Ammonia spot looked gone"]
  }
}

test "a tab that has missed a changed patch can't lose it" {
  tab = blotted("Cooking oil", ["Dish soap"])
  tab.click(patch_changed)
  reported = tab.stored(:local, "stain")
  press_each(tab, [patch_is_fine, "Spot: Gone"])
  tab.store(:local, "stain", reported, is_heard: false)
  press = each("Continue", "Skip this one", "Stop here", "Edit details")
  tab.click(press)
  if press == "Continue" { follow(tab, "Dish soap, for the grease") }
  if press == "Edit details" { finish_details(tab) }
  expect steps_listed(tab) == ["Scrape and blot", "Dish soap the test patch changed"]
}

// A step is left by a button, or by finishing a fix that was opened before the step was begun.
type Exit = button(Detour) | open_fix

// Each of these steps, with each way that there is to leave it.
fn exits_from(left: [Treatment]) -> List<(Treatment, Exit)> {
  left.flat_map(step => {
    offered = Detour.all.filter(detour => match detour {
      :skip => supplies.has(step)
      :resume => step == :rinse
      else => true
    })

    (offered.map(detour => Exit.button(detour)) + [:open_fix]).map(exit => (step, exit))
  })
}

// Presses `reports` on the step in one tab, and leaves it from another, which has to ask whether it
// was begun exactly if there's a `reply`. Returns what that has added to the list of steps.
fn listed_after(step: Treatment, reports: [Str], exit: Exit, reply: Str? = none) -> List<Text> {
  var history = leading_to(step)
  history.log.push(did(:ice))  // This gives a fix something to ask about.
  history.is_stopped = exit == :button(:resume)
  expect next_step(history) == step
  (first, second) = (opened_at(history), open_tab("/"))

  if exit == :open_fix {
    second.click("Fix last answers")
    press_if_shown(second, ["No, none", no_heat])
  }

  press_each(first, reports)
  match exit {
    :button(detour) => second.click(detour.label)
    :open_fix => {
      press_if_shown(second, [whole_spot])
      press_each(second, [patch_is_fine, "Spot: Fainter", "Continue"])
    }
  }

  if reply is some(name) { second.click(name) }
  expect second.count(css("dialog")) == 0
  if exit == :button(:reopen) { finish_details(second, ["Tomato sauce"]) }
  steps_listed(first)[history.log.size..]
}

test "any product that was begun is listed, however its step is left" {
  (step, exit) = each(exits_from(steps.filter(step => step.is_product())))
  expect listed_after(step, [patch_is_fine], exit) == ["{step.label} started but not finished"]
}

test "any patch that changed is listed, however its step is left" {
  (step, exit) = each(exits_from(steps.filter(step => step != :blot and not step.is_drying())))
  expect listed_after(step, [patch_changed], exit) == ["{step.label} the test patch changed"]
}

test "another mark keeps heat away, however its dry check is left" {
  (step, exit) = each(exits_from([:air_dry]))
  expect listed_after(step, ["Any other mark: {each("Yes", "Can’t tell")}"], exit)
    == ["Air drying started but not finished"]
  expect open_tab("/").texts(css(".parts li")).last() == "Unknown mark may remain"
}

test "a dry check with no other mark isn't listed until it's finished" {
  (step, exit) = each(exits_from([:air_dry]))
  expect listed_after(step, ["Any other mark: No"], exit) == []
}

fn hot_steps() -> List<Treatment> { steps.filter(step => step.is_hot) }

test "any heat is listed exactly if it was used, however its step is left" {
  (step, exit) = each(exits_from(hot_steps()))
  was_used = each(true, false)
  listed =
    listed_after(step, ["Spot: Fainter"], exit, reply: if was_used { used_heat } else { no_heat })
  expect listed == if was_used { ["{step.label} started but not finished"] } else { [] }
}

test "an answer about the iron's patch shows that it was used, however it's left" {
  (step, exit) = each(exits_from([:iron]))
  expect listed_after(step, [patch_is_fine], exit) == ["Warm iron started but not finished"]
}

test "another mark at a blow-drying counts, under the way that the cloth was really dried" {
  (step, exit) = each(exits_from([:hair_dryer]))
  (reply, name) = each((used_heat, "Hair dryer"), (no_heat, "Air drying"))
  expect listed_after(step, ["Any other mark: Yes"], exit, reply: reply)
    == ["{name} started but not finished"]
  expect open_tab("/").texts(css(".parts li")).last() == "Unknown mark may remain"
}
