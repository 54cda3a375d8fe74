// Leaving a step before it's finished, in its own tab or from another.
import test_tabs { BrowserTab, css, open_tab }
import ./person { blotted, follow, heading, patch_changed, patch_is_fine, rinsed }

with test_tabs

fn steps_listed(tab: BrowserTab) -> List<Text> { tab.texts(css(".done")) }

// The first tab is at the ammonia, and the second is fixing the cold water's answers.
fn ammonia_and_open_fix() -> (BrowserTab, BrowserTab) {
  first = blotted("Blood", ["Ammonia", "White vinegar"])
  follow(first, "Cold water, for the protein", [patch_is_fine, "Spot: No change"])
  expect heading(first) == "Ammonia, for the protein"
  second = open_tab("/")
  for name in ["Fix last answers", "No, none"] { second.click(name) }
  (first, second)
}

test "a fix in a second tab keeps a product that was begun in the first" {
  (first, second) = ammonia_and_open_fix()
  first.click(patch_is_fine)
  follow(second, "Cold water, for the protein", [patch_is_fine, "Protein: Gone"])
  for tab in [first, second] {
    expect heading(tab) == "Rinse out the ammonia"
    expect steps_listed(tab)[2..] == ["Ammonia started but not finished"]
  }

  follow(first, "Rinse out the ammonia", [rinsed])
  expect heading(second) == "White vinegar, for the color"
}

test "a fix in a second tab keeps a patch that changed in the first" {
  (first, second) = ammonia_and_open_fix()
  first.click(patch_changed)
  follow(second, "Cold water, for the protein", [patch_is_fine, "Protein: No change"])
  expect steps_listed(first)[2..] == ["Ammonia the test patch changed"]
  expect first.is_visible("Step 4")
  follow(first, "Rinse out the ammonia", [rinsed])
  expect first.texts(css(".ahead")) == ["Air drying"]
  expect first.texts(css(".held-back li")).has("Ammonia changed the test patch.")
}
