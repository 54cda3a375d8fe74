import ../rules/planner { next_step }
import ../rules/samples { Reply, answer, did, spilled }
import ../rules/stains { Spill }
import ../rules/treatments { remedies, supplies }
import ./note { note }

fn all_words(history: History, step: Treatment) -> Text {
  "{preparation(step) else ""} {patch_test(step)} {directions(history, step).join(" ")}".lower_ascii()
}

// The proofs are about which step is chosen, so the wording mustn't slip another one in.
test "no step's directions bring in heat or another product" {
  for step in remedies + [:blot, :rinse, :air_dry, :hair_dryer] {
    words = all_words(spilled(:mystery), step)
    expect not reason(step).is_empty()
    expect step.is_hot
      or not ["warm", "hot", "iron", "dryer", "steam"].any(word => words.contains(word))
    for other in Treatment.all {
      expect other == step or not other.is_product() or not words.contains(other.noun())
    }
  }
}

test "a step's headline brings in nothing else, whatever is on the cloth" (tried: List<Treatment>) {
  var history = spilled(:mystery)
  history.intake.tried = tried
  for step in steps.filter(other => other != :rinse) {
    expect keeps_to(step, headline(history, step))
  }
}

test "a rinse names a product only as what's to come out" {
  for product in Treatment.all.filter(tried => tried.is_product()) {
    var history = spilled(:tea)
    history.intake.tried = [product]
    for line in [headline(history, :rinse)] + directions(history, :rinse) {
      expect keeps_to(:rinse, line.replace(residue_names([product]), ""))
    }
  }
}

test "each product that can hurt someone comes with its warning" {
  for step in [Treatment.alcohol, :acetone] {
    expect (caution(step) else "").contains("away from flames")
  }

  for step in [Treatment.ammonia, :peroxide, :oxygen_bleach] {
    expect (caution(step) else "").contains("gloves")
  }

  for step in [Treatment.rinse, :cold_water] { expect caution(step) is none }
}

test "the bleach warning names just the unrinsed products that react with it" (
  rinsed_out: List<Treatment>,
  since: List<Treatment>,
) {
  var history = spilled(:tea)
  history.intake.tried = rinsed_out + since + [:chlorine_bleach]
  history.log = [did(:rinse)]
  expect bleach_warning(history) is none

  history.log[0].tried_after = since + [:chlorine_bleach]
  warning = bleach_warning(history) else ""
  reactive: List<Treatment> = [:ammonia, :vinegar, :alcohol, :acetone, :peroxide, :oxygen_bleach]
  expect warning.contains("Open a window")
  expect warning.contains("poisonous fumes") == since.any(tried => reactive.has(tried))
  for other in Treatment.all.filter(tried => tried != :chlorine_bleach) {
    expect warning.contains(other.noun()) == (since.has(other) and reactive.has(other))
  }
}

test "a garment that can't be washed is sponged, and never held under the tap" {
  expect all_words(spilled(:tea, care: :dry_clean), :cold_water).contains("sponge")
  expect all_words(spilled(:tea, care: :hand_wash), :cold_water).contains("run cold water")
}

test "a headline names only the parts that are left and that the step works on" {
  var history = spilled(:gravy)
  expect headline(history, :enzyme) == "Enzyme detergent, for the grease and protein"
  history.log.push(did(:enzyme, [(:grease, :gone), (:protein, :fainter)]))
  expect headline(history, :enzyme) == "Enzyme detergent again, for the protein"
  expect headline(history, :rinse) == "Rinse out the enzyme detergent"
}

test "a product is rinsed wherever it went, even beside a wash's detergent" {
  var history = spilled(:tea)
  history.intake.tried = [:cold_wash, :salt]
  expect directions(history, each(:rinse, :cold_water))[1..3] == [
    "Do the same wherever else the salt went, such as a test patch.",
    "Do the same on the inside seam that you’ll use for test patches. The laundry detergent can stay everywhere else.",
  ]
}

// What a treatment leaves in cloth. There's no `else`, so a new treatment has to be given a row.
table left_by(tried: Treatment) -> Text? {
  :hand_wash or :cold_wash or :warm_wash                            => "laundry detergent"
  :cornstarch or :salt or :baking_soda                              => tried.noun()
  :dish_soap or :enzyme or :bar_soap or :glycerin or :other_product => tried.noun()
  :vinegar or :alcohol or :ammonia or :acetone                      => tried.noun()
  :peroxide or :oxygen_bleach or :chlorine_bleach                   => tried.noun()
  :cold_water or :hot_water or :rinse                               => none
  :blot or :ice or :iron or :air_dry or :hair_dryer or :tumble_dry  => none
}

test "whatever was tried, a rinse and the note name each thing that it left once, and no wash" (
  tried: List<Treatment>,
) {
  var history = spilled(:tea)
  history.intake.tried = tried
  not_rinsed = note(history).filter(section => section.heading == "Not rinsed out")
  lists = [headline(history, :rinse), not_rinsed.flat_map(section => section.lines).join(" ")]
  for name in Treatment.all.filter_map(left_by) {
    times = if tried.filter_map(left_by).has(name) { 1 } else { 0 }
    for words in lists { expect words.split_text(name).list().size - 1 == times }
  }

  for words in lists[..] + [all_words(history, :rinse), all_words(history, :cold_water)] {
    expect not words.contains("wash")
  }
}

// The promise takes the garment as one place. This follows the words, and keeps track of what's in
// the cloth away from the spot and the test seam. What was tried may have gone anywhere.
test "two products don't meet on the rest of the garment either" (
  spill: Spill,
  tried: List<Treatment>,
  at_hand: List<Treatment>,
  replies: List<Reply>,
) {
  for supply in supplies {
    var history = spilled(spill), elsewhere = tried.filter_map(left_by)
    history.intake.tried = tried
    history.intake.supplies = at_hand + [supply]
    for reply in replies {
      step = next_step(history) else break
      is_followed = reply.entry(history, step).outcome != :patch_changed
      lines = directions(history, step)
      expect lines.any(soaks_it_all) == (step.medium == :bath)
      for line in lines {
        if not is_followed { break }
        if soaks_it_all(line) {
          expect elsewhere.filter(name => name != step.noun()) == []
          elsewhere.push(step.noun())
        } else if line.contains("wherever else") or line.contains("whole garment") {
          elsewhere.retain(name => not line.contains(name))
        }
      }

      answer(edit history, reply)
    }
  }
}

fn soaks_it_all(line: Text) -> Bool {
  line.contains("whole garment") and not line.contains("rinse")
}
