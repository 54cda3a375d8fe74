// Marks that the listed spills don't account for.
import test_tabs { BrowserTab, css, role }
import ./person {
  air_dry, ask, blotted, copied_note, edit_details, expect_only_a_cold_wash, follow, heading,
  no_other_mark, patch_is_fine, press_each, rinsed,
}

with test_tabs

test "a mark that no spill lists keeps heat away, until that answer is fixed" {
  tab = ask(["Tomato sauce"], ["Cotton", "Machine wash warm"], supplies: ["Dish soap"])
  all_gone: List<Str> = ["Grease: Gone", "Tannin: Gone", "Color: Gone"]
  follow(tab, "Scrape and blot")
  follow(tab, "Dish soap, for the grease, tannin and color", all_gone + [patch_is_fine])
  follow(tab, "Rinse out the dish soap", [patch_is_fine, rinsed])
  follow(tab, air_dry, all_gone + ["Any other mark: Yes"])
  tab.reload()
  expect heading(tab) == "This one needs a cleaner"
  expect_only_a_cold_wash(tab)
  note = copied_note(tab)
  expect note.contains("May remain:\n  an unknown mark\n")
  expect note.contains("Air drying: grease gone, tannin gone, color gone, another mark seen\n")
  expect note.ends_with("use no heat or steam until you have removed the unknown mark")

  tab.click("Fix last answers")
  follow(tab, air_dry, all_gone + [no_other_mark])
  expect heading(tab) == "It’s out. Now wash it."
  expect tab.texts(css(".directions li"))[0].starts_with("Machine wash warm")
}

test "wax is only ironed if there's no other mark" {
  (answer, next) = each(
    (no_other_mark, "Warm iron, for the wax"),
    ("Any other mark: Can’t tell", "This one needs a cleaner"),
  )
  tab = ask(["Colored candle"], ["Cotton", "Machine wash warm"], supplies: [
    "Warm iron", "White vinegar",
  ])
  follow(tab, "Scrape and blot")
  follow(tab, "White vinegar, for the color", [patch_is_fine, "Color: Gone"])
  follow(tab, "Rinse out the white vinegar", [patch_is_fine, rinsed])
  press_each(tab, ["Wax: No change", "Color: Gone"])
  expect tab.is_disabled("Continue")
  follow(tab, air_dry, [answer])
  expect heading(tab) == next
  if answer == no_other_mark {
    expect tab.is_visible("Step 5")
    return
  }

  expect tab.texts(css(".held-back li")) == ["Warm iron could set an unknown mark."]
  note = copied_note(tab)
  expect note.contains("May remain:\n  wax and an unknown mark\n")
  expect note.ends_with("use no heat or steam until you have removed the unknown mark")
}

test "the listed parts are still treated, and a later dry check settles the doubt" {
  tab = ask(["Colored candle"], ["Cotton", "Hand wash"], supplies: ["Warm iron", "White vinegar"])
  follow(tab, "Scrape and blot")
  follow(tab, "White vinegar, for the color", [patch_is_fine, "Color: Gone"])
  follow(tab, "Rinse out the white vinegar", [patch_is_fine, rinsed])
  follow(tab, air_dry, ["Wax: No change", "Color: Gone", "Any other mark: Yes"])
  edit_details(tab, ["Black coffee"])
  expect tab.texts(css(".ahead"))[2]
    == "Warm iron only once you’ve seen the tannin and unknown mark gone from dry cloth"
  follow(tab, "Cold water, for the tannin", ["Tannin: Gone"])
  follow(tab, air_dry, ["Wax: No change", "Tannin: Gone", no_other_mark])
  expect heading(tab) == "Warm iron, for the wax"
}

fn with_the_oil_taken_away() -> BrowserTab {
  tab = ask(["Cooking oil", "Black coffee"], ["Cotton", "Machine wash warm"])
  follow(tab, "Scrape and blot")
  follow(tab, "Cold water, for the tannin", [patch_is_fine, "Tannin: Gone"])
  follow(tab, air_dry, ["Grease: No change", "Tannin: Gone", no_other_mark])
  edit_details(tab, [role(:button, "Cooking oil")])
  tab
}

test "taking a spill away brings one more dry check, which decides the ending" {
  tab = with_the_oil_taken_away()
  expect heading(tab) == "Look again in daylight" and tab.is_visible("Step 4")
  expect tab.texts(css("form legend")) == ["Any other mark?"]
  follow(tab, "Look again in daylight", [no_other_mark])
  expect heading(tab) == "It’s out. Now wash it."
  tab.click("Fix last answers")
  follow(tab, "Look again in daylight", ["Any other mark: Yes"])
  expect heading(tab) == "This one needs a cleaner" and tab.count(css(".ahead, .fetch")) == 0
}

test "neither fixing an earlier dry check nor stopping settles a spill that was taken away" {
  tab = with_the_oil_taken_away()
  tab.click("Fix last answers")
  follow(tab, air_dry, ["Grease: Gone", "Tannin: Gone", no_other_mark])
  expect heading(tab) == "Look again in daylight"
  tab.click("Stop here")
  expect heading(tab) == "Over to a cleaner"
  expect_only_a_cold_wash(tab)
  expect copied_note(tab).contains("May remain:\n  an unknown mark\n")
}

test "the picture shows an unknown mark for as long as one may remain" {
  tab = blotted("Black coffee")
  follow(tab, "Cold water, for the tannin", [patch_is_fine, "Spot: Gone"])
  expect tab.count(css(".unknown-mark")) == 0
  follow(tab, air_dry, ["Spot: Gone", "Any other mark: {each("Yes", "Can’t tell")}"])
  expect tab.count(css("figure svg .unknown-mark")) == 2
  expect tab.texts(css(".parts li")) == ["Tannin gone", "Unknown mark may remain"]
  expect copied_note(tab).contains("Garment:\n  made of cotton\n")

  tab.click("Fix last answers")
  follow(tab, air_dry, ["Spot: Gone", no_other_mark])
  expect tab.count(css(".unknown-mark")) == 0 and tab.texts(css(".parts li")) == ["Tannin gone"]
}
