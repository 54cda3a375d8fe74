import test_tabs { css, open_tab }
import ../rules/questions { targets }
import ../rules/samples { did, spilled }
import ../rules/stains { Spill }
import ../rules/treatments { sets }
import ./person {
  air_dry, ask, five_supplies, follow, no_other_mark, patch_changed, patch_is_fine, rinsed,
  saved_text, steps_listed,
}

with test_tabs

test "the plan and the warnings change course with the answers" {
  tab = ask(["Gravy"], ["Wool", "Hand wash"], supplies: ["Dish soap", "White vinegar"])
  expect tab.texts(css(".ahead")) == ["Scrape and blot", "Dish soap", "Rinse", "Air drying"]
  expect tab.texts(css(".held-back li")) == [
    "Enzyme detergent digests wool and silk, which are protein too.",
    "White vinegar would set any protein that’s left.",
    "Rubbing alcohol strips the dye from wool and silk.",
    "Ammonia yellows and weakens wool and silk.",
    "Hydrogen peroxide could bleach anything but white.",
    "Oxygen bleach eats into wool and silk.",
  ]

  follow(tab, "Scrape and blot")
  follow(tab, "Dish soap, for the grease, protein and color", [
    patch_is_fine,
    "Grease: Gone",
    "Protein: Gone",
    "Color: No change",
  ])
  expect steps_listed(tab)
    == ["Scrape and blot", "Dish soap grease looked gone, protein looked gone, color unchanged"]
  expect tab.texts(css(".ahead")) == ["Rinse", "White vinegar", "Rinse", "Air drying"]
  expect tab.texts(css(".held-back b"))
    == ["Dish soap", "Rubbing alcohol", "Hydrogen peroxide", "Oxygen bleach"]

  follow(tab, "Rinse out the dish soap", [patch_is_fine, rinsed])
  follow(tab, "White vinegar, for the color", [patch_changed])
  expect tab.texts(css(".held-back li"))[..2]
    == ["Dish soap has done all that it can.", "White vinegar changed the test patch."]
}

test "the plan doesn't list the iron bare while there's color that it would set" {
  tab = ask(["Colored candle"], ["Cotton", "Hand wash"], supplies: ["Rubbing alcohol", "Warm iron"])
  expect tab.texts(css(".ahead")) == [
    "Scrape and blot",
    "Rubbing alcohol",
    "Rinse",
    "Air drying",
    "Warm iron only once you’ve seen the color gone from dry cloth",
    "Air drying",
  ]
}

test "at every step, the plan names each part that a step ahead would set if it were done now" {
  var history = spilled(each(Spill.all))
  history.intake.spills.push(:white_candle)
  history.intake.supplies = [:iron, :vinegar, :alcohol, :ammonia, :acetone]
  tab = open_tab("/")
  for step in likely_route(history) {
    tab.store(:local, "stain", saved_text(history))
    lines = tab.texts(css(".ahead"))
    for at, planned in likely_route(history) {
      for part in history.parts() {
        remains = history.showing().has(part) or (planned.is_hot and history.may_remain().has(part))
        is_awaited = lines[at].contains("only once") and lines[at].contains(part.name)
        expect is_awaited == (remains and sets(planned, part))
      }
    }

    cleared = if step == :air_dry {
      history.may_remain().filter(part => not history.showing().has(part))
    } else {
      targets(history, step)
    }

    history.log.push(did(step, cleared.map(part => (part, :gone))))
  }
}

test "the plan's time counts the steps that are left, and their drying" {
  tab = ask(["Red wine"], ["Cotton", "Machine wash warm"], supplies: five_supplies)
  expect tab.texts(css(".time")) == ["About 30 minutes, and 1 drying, which takes hours."]
  follow(tab, "Scrape and blot")
  follow(tab, "Cold water, for the sugar and tannin", [patch_is_fine, "Spot: Fainter"])
  follow(tab, "Cold water again, for the sugar and tannin", ["Spot: No change"])
  expect tab.texts(css(".time")) == ["About 20 minutes, and 1 drying, which takes hours."]
  follow(tab, "Dish soap, for the sugar, tannin and color", [patch_is_fine, "Spot: Gone"])
  follow(tab, "Rinse out the dish soap", [rinsed])
  expect tab.texts(css(".time")) == ["About 5 minutes, and 1 drying, which takes hours."]
  follow(tab, air_dry, ["Spot: Gone", no_other_mark])
  expect tab.count(css(".time")) == 0
}

test "only a dry check of damp cloth is a drying" {
  (supplies, time) = each<(List<Str>, Str)>(
    (["Ice", "Warm iron"], "About 25 minutes, and no drying."),
    (["Rubbing alcohol", "Warm iron"], "About 30 minutes, and 1 drying, which takes hours."),
  )
  tab = ask(["Colored candle"], ["Cotton", "Machine wash warm"], supplies: supplies)
  expect tab.texts(css(".time")) == [time]
}

test "cloth that has to dry for cornstarch is dried twice" {
  tab = ask(["Cooking oil"], ["Cotton"], tried: ["Cold water"], supplies: ["Cornstarch"])
  expect tab.texts(css(".ahead")) == ["Air drying", "Cornstarch", "Rinse", "Air drying"]
  expect tab.texts(css(".time")) == ["About 40 minutes, and 2 dryings, which take hours each."]
}
