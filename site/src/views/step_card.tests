import test_tabs { css }
import ../rules/samples { leading_to }
import ../rules/treatments
import ../words/approved { approved_opening }
import ../words/mentions { keeps_to }
import ./person { ask, follow, opened_at, patch_is_fine, rinsed }

with test_tabs

// No claim says what a view draws, and a view has words of its own.
test "each step's card shows that step's words, and brings in nothing else" {
  step = each(treatments.steps)
  history = leading_to(step)
  tab = opened_at(history)
  expect tab.texts(css("#heading")) == [steps.headline(history, step)]
  expect tab.texts(css(".directions li")) == steps.directions(history, step)
  expect tab.texts(css("form p:not(.eyebrow)")) == approved_opening(step)
  if steps.preparation(step) is some(line) { expect tab.is_visible(line) }
  if steps.caution(step) is some(line) { expect tab.is_visible(line) }

  card = tab.texts(css("form"))[0]
  expect keeps_to(step, if step == :rinse { card.replace("rubbing alcohol", "") } else { card })
}

test "a rinse is sponged on where the label says dry clean, or is missing" {
  var history = leading_to(:rinse)
  history.intake.garment.care = each(:dry_clean, :no_label)
  expect opened_at(history).texts(css(".directions li"))[0]
    == "Lay the spot on a towel, and sponge it several times with cold water. Don’t soak it."
}

test "cornstarch and the dry check show their directions word for word" {
  tab = ask(["Cooking oil"], ["Cotton", "Machine wash warm"], supplies: ["Cornstarch"])
  follow(tab, "Scrape and blot")
  expect tab.texts(css(".directions li")) == [
    "Heap cornstarch over the spot, and pat it down.",
    "Leave it for 20 minutes.",
    "Shake it off, and brush away the rest.",
  ]
  follow(tab, "Cornstarch, for the grease", [patch_is_fine, "Grease: Gone"])
  follow(tab, "Rinse out the cornstarch", [patch_is_fine, rinsed])
  expect tab.texts(css(".directions li")) == [
    "If it’s damp, lay it flat until it’s quite dry, away from the sun and from radiators.",
    "Look at the spot in daylight from several angles, and feel it.",
  ]
}
