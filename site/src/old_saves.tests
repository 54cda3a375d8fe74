// Stains that earlier versions of the page saved.
import test_tabs { css }
import ./rules/questions { Answers }
import ./rules/samples { did, spilled }
import ./rules/treatments { Treatment }
import ./views/person {
  air_dry, copied_note, edit_details, finish_details, follow, heading, no_other_mark, opened_at,
  opened_with, patch_is_fine, press_each, press_if_shown, rinsed, steps_listed,
}

with test_tabs

test "a stain in the first saved layout opens, and can be edited" {
  intake = `{"spills":["gravy"],"garment":{"shape":"shirt","shade":"blue","fibers":["cotton"],"care":"machine_warm","warnings":[]},"tried":["dish_soap"],"failed_patches":["dish_soap"],"supplies":["dish_soap","enzyme","glycerin"]}`
  log = `[{"treatment":"rinse","outcome":{"done":[]}},{"treatment":"enzyme","outcome":{"done":[{"part":"grease","trace":"gone"},{"part":"protein","trace":"gone"},{"part":"color","trace":"same"}]}}]`
  tab = opened_with(
    `{"draft":`
      + intake
      + `,"history":{"intake":`
      + intake
      + `,"log":`
      + log
      + `,"is_stopped":false}}`
  )
  tab.reload()
  expect heading(tab) == "Rinse out the enzyme detergent" and tab.is_visible("Step 3")
  edit_details(tab)
  expect tab.texts(css(".ahead")) == ["Rinse", "Glycerin", "Rinse", "Air drying"]
  edit_details(tab, ["3. Tried", "Dish soap", "Dish soap changed a test patch"])
  expect tab.texts(css(".ahead")) == ["Rinse", "Dish soap", "Rinse", "Air drying"]
}

fn old_intake(spills: Str, fibers: Str) -> Text {
  `{"spills":`
    + spills
    + `,"garment":{"shape":"shirt","shade":"blue","fibers":`
    + fibers
    + `,"care":"no_label","warnings":[]},"tried":[],"failed_patches":[],"supplies":[]}`
}

test "a stain that was saved as a blue shirt still reads so, even after an edit" {
  intake = old_intake(`["coffee"]`, `["cotton"]`)
  tab = opened_with(
    `{"draft":` + intake + `,"history":{"intake":` + intake + `,"log":[],"is_stopped":true}}`
  )
  expect copied_note(tab).contains("Garment:\n  blue shirt, made of cotton\n")
  edit_details(tab, ["Gravy"])
  tab.reload()
  expect copied_note(tab).contains("Garment:\n  blue shirt, made of cotton\n")
}

test "the empty form that an earlier version saved has nothing chosen" {
  tab = opened_with(`{"draft":` + old_intake("[]", "[]") + `}`)
  tab.click("2. Label")
  expect tab.value(css("#shade")) == "" and tab.value(css("#shape")) == ""
}

test "a saved Still there now reads and counts as No change" {
  intake = `{"spills":["oil"],"garment":{"fibers":["cotton"]},"supplies":["dish_soap","enzyme"]}`
  log = `[{"treatment":"dish_soap","outcome":{"done":[{"part":"grease","trace":"gone"}]}},{"treatment":"rinse","outcome":{"done":[]}},{"treatment":"air_dry","outcome":{"done":[{"part":"grease","trace":"same"}]},"other_mark":"no"}]`
  tab = opened_with(`{"history":{"intake":` + intake + `,"log":` + log + `}}`)
  expect steps_listed(tab).last() == "Air drying grease unchanged"
  expect heading(tab) == "Enzyme detergent, for the grease"
}

test "a dry check that was saved before the question was asked counts as a No" {
  tab = opened_with(
    `{"history":{"intake":{"spills":["coffee"],"garment":{"fibers":["cotton"],"care":"machine_warm"}},"log":[{"treatment":"air_dry","outcome":{"done":[{"part":"tannin","trace":"gone"}]}}]}}`
  )
  expect heading(tab) == "It’s out. Now wash it."
}

test "a spill that an earlier version took away leaves a doubt, unless a dry check followed" {
  garment = `"garment":{"fibers":["cotton"],"care":"machine_warm"}`
  dry_check = `{"treatment":"air_dry","outcome":{"done":[{"part":"tannin","trace":"gone"}]}`
  before_edit = dry_check + `,"earlier_intake":{"spills":["oil","coffee"],` + garment + `}}`
  (log, next) = each(
    (before_edit, "Look again in daylight"),
    (before_edit + "," + dry_check + `}`, "It’s out. Now wash it."),
  )
  history = `{"intake":{"spills":["coffee"],` + garment + `},"log":[` + log + `]}`
  field = each("history", "set_aside")
  tab = opened_with(
    `{"draft":{"spills":["coffee"],` + garment + `},"` + field + `":` + history + `}`
  )
  if field == "set_aside" { finish_details(tab) }
  expect heading(tab) == next
}

test "a strong remedy that an earlier version advised for an unclear part can still be fixed" {
  history = History {
    ..spilled(:felt_tip),
    log: [did(:air_dry, [(:color, :unsure)]), did(:alcohol, [(:color, :fainter)])],
  }

  tab = opened_at(history)
  tab.click("Fix last answers")
  follow(tab, "Rubbing alcohol", [patch_is_fine, "Color: Gone"])
  expect steps_listed(tab).last() == "Rubbing alcohol color looked gone"
}

// The page saved this before it knew of hair dryers.
const earlier_stain = `{"draft":{"spills":["white_candle"],"garment":{"stet_version":2,"fibers":["cotton"],"care":"machine_warm","warnings":[]},"tried":[],"failed_patches":[],"supplies":["dish_soap"]},"history":{"intake":{"spills":["white_candle"],"garment":{"stet_version":2,"fibers":["cotton"],"care":"machine_warm","warnings":[]},"tried":[],"failed_patches":[],"supplies":["dish_soap"]},"log":[{"treatment":"blot","outcome":{"done":[]},"is_patch_excused":false,"spilled_after":[],"tried_after":[],"is_spill_removed_after":false},{"treatment":"dish_soap","outcome":{"done":[{"part":"wax","trace":"gone"}]},"spot":{"trace":"gone","named":[]},"is_patch_excused":false,"spilled_after":[],"tried_after":[],"is_spill_removed_after":false},{"treatment":"rinse","outcome":{"done":[]},"is_patch_excused":false,"spilled_after":[],"tried_after":[],"is_spill_removed_after":false},{"treatment":"air_dry","outcome":{"done":[{"part":"wax","trace":"same"}]},"spot":{"trace":"same","named":[]},"other_mark":"no","is_patch_excused":false,"spilled_after":[],"tried_after":[],"is_spill_removed_after":false}],"is_stopped":false}}`

test "an earlier version's air drying keeps its name when the hair dryer is ticked" {
  tab = opened_with(earlier_stain)
  tab.reload()
  press_each(tab, ["Edit details", "4. Supplies"])
  expect tab.is_checked("Dish soap") and not tab.is_checked("Hair dryer")
  finish_details(tab, ["Hair dryer"])
  expect copied_note(tab).contains("  Air drying: spot unchanged\n")
  tab.click("Fix last answers")
  follow(tab, air_dry, ["Spot: Gone", no_other_mark])
  expect steps_listed(tab)[3..] == ["Air drying spot gone"]
}

test "unsent answers that an earlier version saved are still showing" {
  tab = opened_with(
    `{"history":{"intake":{"spills":["coffee"],"garment":{"fibers":["cotton"]}},"log":[{"treatment":"blot","outcome":{"done":[]}}]},"progress":{"step":"cold_water","answers":{"traces":[["tannin","gone"]]}}}`
  )
  expect tab.is_checked("Tannin: Gone")
}

test "unsent answers count only for the step that they were saved with" {
  step = each(Treatment.cold_water, :vinegar)
  history = History { ..spilled(:coffee), log: [did(:blot)] }
  progress = Progress { step, answers: Answers { has_patch_changed: false } }
  tab = opened_with(json.encode(Saved { history, progress }))
  expect tab.is_checked(patch_is_fine) == (step == :cold_water)
}

test "what an earlier version's step had reported counts, even if that step isn't advised now" {
  var history = spilled(:white_candle, [:acetate], care: :hand_wash)
  history.intake.supplies = []
  history.log = [did(:rinse)]
  (step, answers, listed) = each(
    (Treatment.ice, Answers { has_patch_changed: true }, "Ice the test patch changed"),
    (
      Treatment.dish_soap,
      Answers { has_patch_changed: false },
      "Dish soap started but not finished",
    ),
    (Treatment.hair_dryer, Answers { other_mark: :yes }, "Air drying started but not finished"),
  )
  tab = opened_with(json.encode(Saved { history, progress: Progress { step, answers } }))
  press_if_shown(tab, ["Spot: Gone", rinsed])
  tab.reload()
  expect steps_listed(tab) == ["Rinse", listed] and tab.count(css("input:checked")) == 1
}

test "another mark counts after an edit that an earlier version began" {
  history = History { ..spilled(:white_candle), log: [did(:rinse)] }
  progress = Progress { step: :air_dry, answers: Answers { other_mark: :yes } }
  tab = opened_with(json.encode(Saved { draft: history.intake, set_aside: history, progress }))

  finish_details(tab, ["4. Supplies", "Ice"])
  expect steps_listed(tab) == ["Rinse", "Air drying started but not finished"]
}

test "an edit that an earlier version began can be canceled" {
  tab = opened_with(
    `{"draft":{"spills":["gravy"]},"set_aside":{"intake":{"spills":["coffee"],"garment":{"fibers":["cotton"]}},"log":[{"treatment":"blot","outcome":{"done":[]}}]}}`
  )
  tab.click("Cancel")
  expect heading(tab) == "Cold water, for the tannin"
}
