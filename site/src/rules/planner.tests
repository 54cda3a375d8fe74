import ./history { Entry, Intake, OtherMark, Trace }
import ./plan { likely_route }
import ./questions { Answers, asked_parts }
import ./samples { did, failed_patch, spilled }

// Follows the advice to its end, giving the same answer about every part at every step.
fn route_when(take history: History, trace: Trace) -> List<Treatment> {
  while next_step(history) is some(step) {
    history.log.push(did(step, asked_parts(history, step).map(part => (part, trace))))
  }

  history.log.map(entry => entry.treatment)
}

test "gravy on a wool blend, when all goes well" {
  history = spilled(:gravy, [:polyester, :wool])
  expect likely_route(history) == [:blot, :cornstarch, :cold_water, :dish_soap, :rinse, :air_dry]
}

test "protein that won't shift keeps vinegar off the color for good" {
  history = spilled(:gravy, [:polyester, :wool], shade: :tan)
  expect route_when(history, :same)
    == [:blot, :cornstarch, :rinse, :dish_soap, :cold_water, :glycerin, :rinse, :air_dry]
}

test "once the protein is out, vinegar gets its turn" {
  var history = spilled(:gravy, [:wool])
  history.intake.supplies = [:dish_soap, :vinegar]
  history.log.push(did(:dish_soap, [(:grease, :gone), (:protein, :gone), (:color, :same)]))
  expect likely_route(history) == [:rinse, :vinegar, :rinse, :air_dry]
}

test "a remedy that helps is repeated, up to three times" {
  var history = spilled(:felt_tip)
  history.intake.supplies = [:alcohol]
  expect route_when(history, :fainter) == [:blot, :alcohol, :alcohol, :alcohol, :rinse, :air_dry]
}

test "every remedy at hand gets its goes, however long that takes" {
  var history = spilled(:coffee)
  history.intake.supplies = [:dish_soap, :glycerin, :vinegar]
  expect route_when(history, :fainter) == [
    :blot, :cold_water, :cold_water, :cold_water, :dish_soap, :dish_soap, :dish_soap, :rinse,
    :glycerin, :glycerin, :glycerin, :rinse, :vinegar, :vinegar, :vinegar, :rinse, :air_dry,
  ]
}

test "every remedy keeps its three goes, however many of its steps weren't finished" {
  remedy = each(remedies)
  part = Part.all.first_where(lifted => lifts(remedy, lifted)) else panic("it lifts something")
  unfinished = each(
    Entry { treatment: remedy, outcome: :abandoned },
    Entry { ..failed_patch(remedy), is_patch_excused: true },
  )
  var history = spilled(:mystery)
  for _ in 0..3 {
    history.log.extend([unfinished, unfinished])
    expect could_help(history, remedy, part)
    history.log.push(did(remedy, [(part, :fainter)]))
  }

  expect not could_help(history, remedy, part)
}

test "a product that was tried is rinsed out first, and used last" {
  var history = spilled(:oil)
  history.intake.supplies = [:dish_soap, :enzyme]
  history.intake.tried = [:dish_soap]
  expect route_when(history, :same) == [:rinse, :enzyme, :rinse, :dish_soap, :rinse, :air_dry]
}

test "a product that's ticked late is rinsed out first, even if the remedy could go ahead" {
  var history = spilled(:white_candle)
  history.intake.supplies = [each(:ice, :dish_soap)]
  history.intake.tried = [:dish_soap]
  history.log = [Entry { ..did(:blot), tried_after: [:dish_soap] }]
  expect likely_route(history)[..2] == [:rinse, history.intake.supplies[0]]
}

test "a product that was tried stays first after any step that didn't rinse it out" {
  var history = spilled(:white_candle)
  history.intake.tried = [:salt]
  history.log = [
    each(
      Entry { treatment: :rinse, outcome: :abandoned },
      Entry { ..failed_patch(:rinse), is_patch_excused: true },
      did(:ice, [(:wax, :fainter)]),
    ),
  ]
  expect likely_route(history)[..2] == [:rinse, :ice]

  history.intake.spills = [:coffee]
  expect likely_route(history) == [:cold_water, :air_dry]
}

test "a product that was tried is rinsed out after each of its own goes too" {
  var history = spilled(:oil)
  history.intake.supplies = [:dish_soap]
  history.intake.tried = [:dish_soap]
  expect route_when(history, :fainter)
    == [:rinse, :dish_soap, :rinse, :dish_soap, :rinse, :dish_soap, :rinse, :air_dry]
}

test "plain wax is ironed out at once, but colored wax only after a dry check" {
  var history = spilled(:white_candle)
  history.intake.supplies = [:iron, :alcohol]
  expect likely_route(history) == [:blot, :iron, :air_dry]
  history.intake.spills = [:colored_candle]
  expect likely_route(history) == [:blot, :alcohol, :rinse, :air_dry, :iron, :air_dry]
}

test "a part that comes back as the cloth dries is treated again, if it's fainter" {
  (trace, next) = each<(Trace, Treatment?)>((:fainter, :dish_soap), (:same, none))
  var history = spilled(:oil)
  history.intake.supplies = [:dish_soap]
  history.log = [
    did(:dish_soap, [(:grease, :gone)]),
    did(:rinse),
    did(:air_dry, [(:grease, trace)]),
  ]
  expect next_step(history) == next
}

test "no change on dry cloth retires only the steps that covered the part since the last check" {
  var history = spilled(:tomato)
  history.log = [
    did(:cold_water, [(:tannin, :fainter)]),
    did(:air_dry, [(:tannin, :fainter), (:color, :fainter)]),
    did(:dish_soap, [(:tannin, :gone), (:color, :fainter)]),
    Entry { treatment: :air_dry, outcome: :abandoned },
    did(:glycerin, [(:color, :fainter)]),
    Entry { treatment: :vinegar, outcome: :abandoned },
    did(:air_dry, [(:tannin, :same), (:color, :fainter)]),
  ]
  used: List<Treatment> = [:cold_water, :dish_soap, :glycerin, :vinegar]
  expect used.filter(remedy => not could_help(history, remedy, :tannin)) == [:dish_soap]
  expect used[1..].all(remedy => could_help(history, remedy, :color))
}

test "one failed patch changes the product, and a second ends the work" {
  var history = spilled(:felt_tip)
  history.log = [failed_patch(:dish_soap), did(:rinse)]
  expect next_step(history) == :glycerin
  history.log.push(failed_patch(:glycerin))
  expect likely_route(history) == [:rinse]
}

test "a spill that's taken away brings a dry check after the remedies, even on fragile cloth" {
  var history = spilled(:white_candle)
  history.log = [Entry { ..did(:blot), is_spill_removed_after: true }]
  expect likely_route(history) == [:ice, :air_dry]
  history.intake.supplies = [:iron]
  expect likely_route(history) == [:air_dry, :iron, :air_dry]
  history.intake.failed_patches = [:ice, :dish_soap]
  expect likely_route(history) == [:air_dry]
}

test "leather can't be rinsed, so it never gets a second product" {
  var history = spilled(:oil, [:leather])
  expect route_when(history, :same) == [:blot, :cornstarch]
  history.intake.tried = [:salt]
  expect next_step(history) is none
}

test "any answers lead to an end, using only what's at hand" (
  intake: Intake,
  replies: List<(Trace, u8)>,
) {
  var history = History { intake }, asked = 0
  while next_step(history) is some(step) {
    expect not remedies.has(step) or step == :cold_water or intake.supplies.has(step)

    // Each use of a remedy brings at most one rinse and one drying with it.
    expect history.log.size < 3 + 3 * max_finished_goes * remedies.size

    var answers = Answers { is_rinsed_clear: true }
    for part in Part.all {
      (trace, luck) = if replies.is_empty() {
        (Trace.fainter, u8(0))
      } else {
        replies[asked % replies.size]
      }

      answers.traces[part] = trace
      answers.spot = if luck % 5 < 2 { none } else { trace }
      answers.has_patch_changed = luck % 8 == 7
      if step.is_drying() { answers.other_mark = OtherMark.all[Int(luck) % 3] }
      asked += 1
    }

    history.log.push(answers.entry(history, step) else panic("every question was answered"))
  }
}

test "ballpoint ink goes straight to alcohol" {
  expect likely_route(spilled(:ink)) == [:blot, :alcohol, :rinse, :air_dry]
}

test "while nothing can be told, each gentle remedy has one go, and the cloth is dried once" {
  expect route_when(spilled(:mystery), :unsure) == [
    :blot, :cornstarch, :rinse, :dish_soap, :rinse, :enzyme, :cold_water, :glycerin, :rinse,
    :air_dry,
  ]
}

test "a part that can't be told on dry cloth gets a gentle remedy that's untried, if only begun" {
  var history = spilled(:coffee)
  history.intake.supplies = [:vinegar]
  history.log = [
    did(:cold_water, [(:tannin, :gone)]),
    Entry { treatment: :glycerin, outcome: :abandoned },
    did(:rinse),
    did(:air_dry, [(:tannin, :unsure)]),
  ]
  expect next_step(history) is none
  history.intake.supplies.push(:glycerin)
  expect next_step(history) == :glycerin
}

test "more of a part that couldn't be told is treated as any fresh spill is" {
  var history = spilled(:felt_tip)
  history.intake.supplies = [:alcohol]
  history.log = [did(:air_dry, [(:color, :unsure)])]
  expect next_step(history) is none
  history.log[0].spilled_after = [:color]
  expect next_step(history) == :alcohol
}
