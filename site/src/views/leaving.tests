// Leaving a step before it's finished, in its own tab or from another.
import test_tabs { BrowserTab, css, open_tab }
import ../rules/planner { next_step }
import ../rules/samples { did }
import ../rules/treatments { Treatment, steps, supplies }
import ./detour_buttons { Detour }
import ./person {
  ask, blotted, copied_note, edit_details, finish_details, follow, heading, no_heat, opened_at,
  patch_changed, patch_is_fine, press_each, press_if_shown, rinsed, steps_listed, used_heat,
  whole_spot,
}
import ./step_card { leading_to }

with test_tabs

// The first tab is at the ammonia, and the second is fixing the cold water's answers.
fn ammonia_and_open_fix() -> (BrowserTab, BrowserTab) {
  first = blotted("Blood", ["Ammonia", "White vinegar"])
  follow(first, "Cold water, for the protein", [patch_is_fine, "Spot: No change"])
  expect heading(first) == "Ammonia, for the protein"
  second = open_tab("/")
  press_each(second, ["Fix last answers", "No, none"])
  (first, second)
}

test "a fix in a second tab keeps a product that was begun in the first" {
  (first, second) = ammonia_and_open_fix()
  first.click(patch_is_fine)
  follow(second, "Cold water, for the protein", [patch_is_fine, "Protein: Gone"])
  for tab in [first, second] {
    expect heading(tab) == "Rinse out the ammonia"
    expect steps_listed(tab)[2..] == ["Ammonia started but not finished"]
  }

  follow(first, "Rinse out the ammonia", [rinsed])
  expect heading(second) == "White vinegar, for the color"
}

test "a fix in a second tab keeps a patch that changed in the first" {
  (first, second) = ammonia_and_open_fix()
  first.click(patch_changed)
  follow(second, "Cold water, for the protein", [patch_is_fine, "Protein: No change"])
  expect steps_listed(first)[2..] == ["Ammonia the test patch changed"]
  expect first.is_visible("Step 4")
  follow(first, "Rinse out the ammonia", [rinsed])
  expect first.texts(css(".ahead")) == ["Air drying"]
  expect first.texts(css(".held-back li")).has("Ammonia changed the test patch.")
}

test "a fix asks again about a product that may have been begun since it was opened" {
  (answer, next) =
    each(("Yes, some has", "Rinse out the ammonia"), ("No, none", "White vinegar, for the color"))
  (first, second) = ammonia_and_open_fix()
  first.click("Count down 5 minutes")
  follow(second, "Cold water, for the protein", [patch_is_fine, "Protein: Gone"])
  expect second.is_visible("Has any ammonia touched the garment in this step?")
  second.click("Cancel")
  expect first.count(css("[role=timer]")) == 1
  press_each(second, ["Continue", answer])
  expect heading(first) == next and heading(second) == next
}

test "a fix is dropped if its Yes finds that another tab has moved on" {
  (first, second) = ammonia_and_open_fix()
  first.click("Count down 5 minutes")
  seen = first.stored(:local, "stain")
  follow(first, "Ammonia, for the protein", [patch_is_fine, "Spot: Fainter"])
  newer = first.stored(:local, "stain")
  second.store(:local, "stain", seen)
  follow(second, "Cold water, for the protein", [patch_is_fine, "Spot: Gone"])
  second.store(:local, "stain", newer, is_heard: false)
  second.click("Yes, some has")
  expect second.stored(:local, "stain") == newer
  expect heading(second) == "Ammonia again, for the protein" and second.is_visible("Step 4")
}

test "an open fix moves on to a step that another tab finishes, and asks about the one after it" {
  (first, second) = ammonia_and_open_fix()
  expect second.is_visible("Your answers to step 2")
  follow(first, "Ammonia, for the protein", [patch_is_fine, "Spot: Fainter"])
  expect second.is_visible("Your answers to step 3")
  follow(second, "Ammonia, for the protein", [patch_is_fine, "Spot: Gone"])
  expect second.is_visible("Has any ammonia touched the garment in this step?")
  second.click("No, none")
  for tab in [first, second] {
    expect heading(tab) == "Rinse out the ammonia" and tab.is_visible("Step 4")
    expect steps_listed(tab)[2..] == ["Ammonia spot looked gone"]
  }
}

test "an iron that was left halfway still has its three goes" {
  tab = blotted("White candle", ["Warm iron"])
  press_each(tab, ["Stop here", used_heat, "Keep trying"])
  expect steps_listed(tab) == ["Scrape and blot", "Warm iron started but not finished"]
  for number in 3..=5 {
    expect tab.is_visible("Step {number}")
    follow(tab, "Warm iron again, for the wax", [patch_is_fine, "Spot: Fainter"])
  }

  expect heading(tab) == "Look again in daylight" and tab.is_visible("Step 6")
}

test "the rinse that comes before stopping has no number, and the note lists it" {
  tab = blotted("Cooking oil", ["Dish soap"])
  press_each(tab, [patch_is_fine, "Stop here"])
  expect tab.texts(css(".eyebrow")) == ["Before you stop"]
  expect tab.is_visible("Keep trying") and not tab.is_visible("Stop here")
  follow(tab, "Rinse out the dish soap", [patch_is_fine, rinsed])
  expect heading(tab) == "Over to a cleaner"
  expect copied_note(tab).contains(
    "Steps taken:\n  Scrape and blot\n  Dish soap: started but not finished\n  Rinse\nPlease:"
  )
}

test "the note names an iron that was left halfway for an edit" {
  tab = blotted("White candle", ["Warm iron"])
  press_each(tab, [patch_is_fine, "Spot: Fainter"])
  edit_details(tab, ["Gravy"])
  expect heading(tab) == "Cold water, for the protein" and tab.is_visible("Step 3")
  press_each(tab, ["Stop here", "No, none"])
  expect copied_note(tab)
    .contains("Steps taken:\n  Scrape and blot\n  Warm iron: started but not finished\nPlease:")
}

test "a tab that has missed a changed patch can't lose it" {
  tab = blotted("Cooking oil", ["Dish soap"])
  tab.click(patch_changed)
  reported = tab.stored(:local, "stain")
  press_each(tab, [patch_is_fine, "Spot: Gone"])
  tab.store(:local, "stain", reported, is_heard: false)
  press = each("Continue", "Skip this one", "Stop here", "Edit details")
  tab.click(press)
  if press == "Continue" { follow(tab, "Dish soap, for the grease") }
  if press == "Edit details" { finish_details(tab) }
  expect steps_listed(tab) == ["Scrape and blot", "Dish soap the test patch changed"]
}

// A step is left by a button, or by finishing a fix that was opened before the step was begun.
type Exit = button(Detour) | open_fix

// Each of these steps, with each way that there is to leave it.
fn exits_from(left: [Treatment]) -> List<(Treatment, Exit)> {
  left.flat_map(step => {
    offered = Detour.all.filter(detour => match detour {
      :skip => supplies.has(step)
      :resume => step == :rinse
      else => true
    })

    (offered.map(detour => Exit.button(detour)) + [:open_fix]).map(exit => (step, exit))
  })
}

// Presses `reports` on the step in one tab, and leaves it from another, which has to ask whether it
// was begun exactly if there's a `reply`. Returns what that has added to the list of steps.
fn listed_after(step: Treatment, reports: [Str], exit: Exit, reply: Str? = none) -> List<Text> {
  var history = leading_to(step)
  history.log.push(did(:ice))  // This gives a fix something to ask about.
  history.is_stopped = exit == :button(:resume)
  expect next_step(history) == step
  (first, second) = (opened_at(history), open_tab("/"))

  if exit == :open_fix {
    second.click("Fix last answers")
    press_if_shown(second, ["No, none", no_heat])
  }

  press_each(first, reports)
  match exit {
    :button(detour) => second.click(detour.label)
    :open_fix => {
      press_if_shown(second, [whole_spot])
      press_each(second, [patch_is_fine, "Spot: Fainter", "Continue"])
    }
  }

  if reply is some(name) { second.click(name) }
  expect second.count(css("dialog")) == 0
  if exit == :button(:reopen) { finish_details(second, ["Tomato sauce"]) }
  steps_listed(first)[history.log.size..]
}

test "any product that was begun is listed, however its step is left" {
  (step, exit) = each(exits_from(steps.filter(step => step.is_product())))
  expect listed_after(step, [patch_is_fine], exit) == ["{step.label} started but not finished"]
}

test "any patch that changed is listed, however its step is left" {
  (step, exit) = each(exits_from(steps.filter(step => step != :blot and not step.is_drying())))
  expect listed_after(step, [patch_changed], exit) == ["{step.label} the test patch changed"]
}

test "another mark keeps heat away, however its dry check is left" {
  (step, exit) = each(exits_from([:air_dry]))
  expect listed_after(step, ["Any other mark: {each("Yes", "Can’t tell")}"], exit)
    == ["Air drying started but not finished"]
  expect open_tab("/").texts(css(".parts li")).last() == "Unknown mark may remain"
}

test "a dry check with no other mark isn't listed until it's finished" {
  (step, exit) = each(exits_from([:air_dry]))
  expect listed_after(step, ["Any other mark: No"], exit) == []
}

fn hot_steps() -> List<Treatment> { steps.filter(step => step.is_hot) }

test "any heat is listed exactly if it was used, however its step is left" {
  (step, exit) = each(exits_from(hot_steps()))
  was_used = each(true, false)
  listed =
    listed_after(step, ["Spot: Fainter"], exit, reply: if was_used { used_heat } else { no_heat })
  expect listed == if was_used { ["{step.label} started but not finished"] } else { [] }
}

test "an answer about the iron's patch shows that it was used, however it's left" {
  (step, exit) = each(exits_from([:iron]))
  expect listed_after(step, [patch_is_fine], exit) == ["Warm iron started but not finished"]
}

test "another mark at a blow-drying counts, under the way that the cloth was really dried" {
  (step, exit) = each(exits_from([:hair_dryer]))
  (reply, name) = each((used_heat, "Hair dryer"), (no_heat, "Air drying"))
  expect listed_after(step, ["Any other mark: Yes"], exit, reply: reply)
    == ["{name} started but not finished"]
  expect open_tab("/").texts(css(".parts li")).last() == "Unknown mark may remain"
}
