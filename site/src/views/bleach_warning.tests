import test_tabs { BrowserTab, css }
import ../rules/garments { Care }
import ../rules/history { Entry }
import ../rules/samples { did, failed_patch, spilled }
import ./person {
  ask, copied_note, edit_details, follow, heading, opened_at, patch_changed, patch_is_fine,
  press_each, press_if_shown, rinsed,
}

with test_tabs

const warning = "There’s chlorine bleach in the cloth. Open a window and wear gloves. If your eyes or throat sting, get into fresh air."

fn expect_sent_to_a_cleaner(tab: BrowserTab) {
  expect heading(tab) == "This one needs a cleaner"
  expect tab.is_visible(
    "The chlorine bleach can’t be rinsed out at home, so it isn’t safe to go on."
  )
  expect tab.count(css(".note")) == 1 and tab.count(css(".ahead, .fetch, details")) == 0
}

test "bleach and ammonia that can't be rinsed end the work at once, with a warning of fumes" {
  tab = ask(["Red wine"], ["Silk", "Dry clean only"], tried: ["Chlorine bleach", "Ammonia"])
  expect_sent_to_a_cleaner(tab)
  expect tab.is_visible(
    "{warning} There’s ammonia in it too, and together they can give off poisonous fumes."
  )
  expect copied_note(tab).contains("Not rinsed out:\n  ammonia and chlorine bleach\n")
}

test "bleach that was tried is rinsed out first, with a warning" {
  tab = ask(["Cooking oil"], ["Cotton"], tried: ["Chlorine bleach", "Salt"], supplies: [
    "Dish soap",
  ])
  expect heading(tab) == "Rinse out the salt and chlorine bleach"
  expect tab.has_text(css("form .alert"), "Open a window")
}

test "the warning lasts until the bleach is rinsed out" {
  tab = ask(
    ["Cooking oil"],
    ["Cotton", "Machine wash warm"],
    tried: ["Chlorine bleach"],
    supplies: ["Dish soap"],
  )
  expect tab.is_visible("Step 1") and tab.texts(css(".alert")) == [warning]
  if each(false, true) {
    follow(tab, "Rinse out the chlorine bleach", [patch_changed])
    expect_sent_to_a_cleaner(tab)
    expect tab.is_visible(warning)
  } else {
    follow(tab, "Rinse out the chlorine bleach", [patch_is_fine, rinsed])
    expect heading(tab) == "Dish soap, for the grease" and tab.is_visible("Step 2")
    expect tab.count(css(".alert")) == 0
  }
}

test "bleach and ammonia are rinsed out next, once a slip at their rinse's patch is put right" {
  tab = ask(
    ["White candle"],
    ["Cotton", "Machine wash warm"],
    tried: ["Chlorine bleach", "Ammonia"],
    supplies: ["Ice"],
  )
  rinse = "Rinse out the ammonia and chlorine bleach"
  follow(tab, rinse, [patch_changed])
  if each(false, true) {
    press_each(tab, ["Fix last answers", patch_is_fine])
  } else {
    edit_details(tab, ["3. Tried", "Rinse changed a test patch"])
  }

  expect tab.is_visible("Step 2")
  follow(tab, rinse, [patch_is_fine, rinsed])
  expect heading(tab) == "Ice, for the wax" and tab.is_visible("Step 3")
}

// Ways to have got here that leave the bleach in the cloth.
fn unrinsed_logs() -> List<List<Entry>> {
  all_gone = did(:air_dry, [(:wax, :gone), (:tannin, :gone)])
  [
    [],
    [Entry { treatment: :rinse, outcome: :abandoned }],
    [failed_patch(:rinse)],
    [did(:rinse), Entry { ..all_gone, tried_after: [:chlorine_bleach] }],
  ]
}

test "every step, ending and fixed answer has the warning while bleach is in the cloth" {
  var history = spilled(
    each(:white_candle, :coffee),
    each([:cotton], [:leather], []),
    care: each(Care.machine_warm, :dry_clean_only),
  )
  history.intake.tried = [:chlorine_bleach]
  history.log = each(unrinsed_logs())
  tab = opened_at(history)
  expect tab.is_visible(warning)
  for name in ["Fix last answers", "Keep my answers", "Stop here"] {
    press_if_shown(tab, [name, "No, none"])
    expect tab.is_visible(warning)
  }
}
