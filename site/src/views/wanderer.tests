// The proofs take the history as given, and the handlers write it. So here someone wanders through
// the page, keeping their own account of the cloth, and holds each screen's advice to the three
// rules.
import random
import test_tabs { BrowserTab, css }
import ../rules/fiber_table { ban }
import ../rules/garments { Fiber }
import ../rules/stains { Part, Spill, parts_in }
import ../rules/treatments { Treatment, supplies }
import ../words/steps { patch_test, preparation, reason }
import ./person {
  ask, by_part, finish_details, heading, no_heat, patch_changed, patch_is_fine, press_each,
  press_if_shown, rinsed, steps_listed, used_heat, whole_spot,
}

with test_tabs

data Cloth {
  fibers: List<Fiber>,
  remaining: List<Part>,
  has_unknown_mark: Bool = false,
  products: List<Treatment> = [],
  added: List<Text> = [],
  dryings: List<Text> = [],
}

fn Cloth.expect_safe(self, next: Treatment) {
  expect @fibers.all(fiber => ban(next, fiber) is none)
  expect not next.is_product() or @products.all(product => product == next)
  expect not next.is_hot or @remaining.all(part => part is :wax | :grit)
  expect not (next.is_hot and @has_unknown_mark)
}

fn step_shown(tab: BrowserTab) -> Treatment? {
  title = heading(tab)
  if title.starts_with("Blow-dry") { return :hair_dryer }
  if title.contains("ook again") { return :air_dry }
  treatments.steps.first_where(step => title.starts_with(step.label))
}

const washing_words: List<(Str, Treatment)> = [
  ("Hand wash in", :hand_wash),
  ("Machine wash cold", :cold_wash),
  ("Machine wash warm", :warm_wash),
  ("tumble dry on", :tumble_dry),
  ("needs ironing", :iron),
]

fn washing_shown(tab: BrowserTab) -> List<Treatment> {
  if tab.count(css("details:not([open])")) > 0 { tab.click(css("summary")) }
  words = tab.texts(css(".directions li")).join(" ")
  washing_words.filter(pair => words.contains(pair.0)).map(pair => pair.1)
}

// The steps that the screen recommends, or says how to do, whatever kind of screen it is.
fn instructions_shown(tab: BrowserTab) -> List<Treatment> {
  (screen, titled) = (tab.screen(), step_shown(tab))
  treatments.steps.filter(step => {
    // Both ways of drying give the same reason, so the hair dryer is known by its directions.
    screen.contains(if step == :hair_dryer { "Keep the hair dryer" } else { reason(step) })
      or (preparation(step) is some(line) and screen.contains(line))
      or (titled == step
        and (screen.contains(patch_test(step)) or tab.count(css(".directions")) > 0))
  })
}

fn parts_shown(tab: BrowserTab) -> List<Part> {
  tab.texts(css(".remains legend")).filter_map(label => Part.from_name(label.lower_ascii()))
}

fn Cloth.see(edit self, parts: [Part], are_out: Bool) {
  @remaining.retain(other => not parts.has(other))
  if not are_out { @remaining.extend(parts) }
}

// Answers whatever is asked, either way. A part counts as out once it's been called gone at a dry
// check.
fn Cloth.answer(edit self, tab: BrowserTab, edit dice: random.Rng) {
  is_dry = step_shown(tab) is some(:air_dry | :hair_dryer)
  press_if_shown(tab, [rinsed])
  traces = ["Gone", "Gone", "Can’t tell", "Fainter", "No change"]
  press_if_shown(tab, [by_part])
  asked = parts_shown(tab)
  if not asked.is_empty() and dice.below(2) == 0 {
    trace = traces[dice.below(traces.size)]
    press_each(tab, [whole_spot, "Spot: {trace}"])
    @see(asked, is_dry and trace == "Gone")
  }

  for part in parts_shown(tab) {
    trace = traces[dice.below(traces.size)]
    tab.click("{part.label}: {trace}")
    @see([part], is_dry and trace == "Gone")
  }

  if is_dry {
    other_mark = ["No", "No", "Yes", "Can’t tell"][dice.below(4)]
    tab.click("Any other mark: {other_mark}")
    @has_unknown_mark = other_mark != "No"
  }

  has_form = tab.is_visible("Continue")
  press_if_shown(tab, [patch_is_fine])
  if has_form { tab.click("Continue") }
}

fn Cloth.take_step(edit self, tab: BrowserTab, step: Treatment, edit dice: random.Rng) {
  if step.is_product() { @products.push(step) }
  if tab.is_visible(patch_changed) and dice.below(5) == 0 {
    press_each(tab, [patch_changed, "Continue"])
    if dice.below(3) > 0 { @leave(tab, "Fix last answers", edit dice) }
    return
  }

  if step is :rinse | :cold_water { @products = [] }
  if step == :air_dry { @dryings.push("Air drying") }
  if step == :hair_dryer { @dryings.push("Hair dryer") }
  @answer(tab, edit dice)
  if step.is_product() and dice.below(2) == 0 { @leave(tab, "Edit details", edit dice) }
}

// Presses a detour's button, perhaps with the step's product or heat already used.
fn Cloth.leave(edit self, tab: BrowserTab, detour: Str, edit dice: random.Rng) {
  if not tab.is_visible(detour) { return }
  has_begun = dice.below(2) == 0
  if has_begun and step_shown(tab) is some(step) and step.is_product() {
    @expect_safe(step)
    @products.push(step)
    if dice.below(2) == 0 { tab.click(patch_is_fine) }
  }

  if has_begun and step_shown(tab) == :hair_dryer { @dryings.push("Hair dryer") }
  tab.click(detour)
  replies: List<Str> = if has_begun { ["Yes, some has", used_heat] } else { ["No, none", no_heat] }
  press_if_shown(tab, replies)

  for step in instructions_shown(tab) { @expect_safe(step) }
  if detour == "Fix last answers" { @answer(tab, edit dice) }
  if detour == "Edit details" {
    @edit_details(tab, edit dice)
    if dice.below(2) == 0 { @leave(tab, "Fix last answers", edit dice) }
  }
}

// Adds a spill, a fiber, a product or nothing, or thinks better of it.
fn Cloth.edit_details(edit self, tab: BrowserTab, edit dice: random.Rng) {
  choice = ["Blood", "Acetate", "Bar soap", "Nothing", "Cancel"][dice.below(5)]
  if choice == "Cancel" {
    press_each(tab, ["3. Tried", "Salt", choice])
    return
  }

  if @added.has(choice) { return finish_details(tab) }
  @added.push(choice)
  match choice {
    "Blood" => {
      finish_details(tab, [choice])
      @remaining += [:protein, :color]
    }
    "Acetate" => {
      finish_details(tab, ["2. Label", choice])
      @fibers.push(:acetate)
    }
    "Bar soap" => {
      finish_details(tab, ["3. Tried", choice])
      @products.push(:bar_soap)
    }
    else => finish_details(tab)
  }
}

const detours: List<Str> = [
  "Skip this one", "Stop here", "Keep trying", "Fix last answers", "Edit details",
]

fn Cloth.wander(edit self, tab: BrowserTab, edit dice: random.Rng) {
  for _ in 0..20 {
    if dice.below(10) == 0 { tab.reload() }
    expect not (@has_unknown_mark and heading(tab).contains("It’s out"))
    shown = step_shown(tab)
    match shown {
      some(step) => @expect_safe(step)
      none => for treatment in washing_shown(tab) { @expect_safe(treatment) }
    }

    if shown is some(step) and dice.below(4) > 0 {
      @take_step(tab, step, edit dice)
    } else {
      detour = detours[dice.below(detours.size)]
      @leave(tab, detour, edit dice)
    }

    listed = steps_listed(tab)
      .filter_map(line => ["Air drying", "Hair dryer"].first_where(name => line.starts_with(name)))
    expect listed.map(name => Text(name)) == @dryings
  }
}

test "whatever is skipped, stopped, fixed, edited or reloaded, what's on the screen is safe for the cloth" {
  set_time_limit(120s)
  var dice = random.new(each(0..30))
  spill = [Spill.gravy, :colored_candle, :coffee, :oil][dice.below(4)]
  fiber = [Fiber.linen, :wool, :elastane][dice.below(3)]
  var cloth = Cloth { fibers: [:cotton, fiber], remaining: parts_in(spill) }

  tab = ask(
    [spill.label],
    ["Cotton", fiber.label, "Machine wash warm"],
    supplies: supplies.map(supply => supply.label),
  )

  cloth.wander(tab, edit dice)
}

// Few other stains get as far as the hair dryer.
test "the same holds for damp wax and a hair dryer, and each drying is listed as it was done" {
  set_time_limit(120s)
  var dice = random.new(each(0..10))
  var cloth = Cloth { fibers: [:cotton], remaining: [:wax] }
  tab = ask(["White candle"], ["Cotton", "Machine wash warm"], tried: ["Cold water"], supplies: [
    "Warm iron", "Dish soap", "Hair dryer",
  ])

  cloth.wander(tab, edit dice)
}
