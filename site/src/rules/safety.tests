import ./samples { did, failed_patch, spilled }

test "vinegar waits until the protein looks gone" {
  var history = spilled(:gravy)
  expect hazard(history, :vinegar) == :would_set(:protein)
  history.log.push(did(each(:cold_water, :air_dry), [(:protein, :unsure)]))
  expect hazard(history, :vinegar) == :would_set(:protein)
  history.log.push(did(:cold_water, [(:protein, :gone)]))
  expect hazard(history, :vinegar) is none
}

test "an iron waits until a candle's color is gone from dry cloth" {
  var history = spilled(:colored_candle)
  history.log.extend([did(:dish_soap, [(:color, :gone)]), did(:rinse)])
  expect hazard(history, :iron) == :would_set(:color)
  history.log.push(did(:air_dry, [(:color, :gone)]))
  expect hazard(history, :iron) is none
}

test "an iron never goes on a product or on damp cloth" {
  var history = spilled(:white_candle)
  history.intake.tried = [:salt]
  expect hazard(history, :iron) == :unrinsed
  history.log.push(did(:rinse))
  expect hazard(history, :iron) == :damp
}

test "a product can follow itself, but another has to wait for a rinse" {
  var history = spilled(:tea)
  history.log.push(did(:dish_soap))
  expect hazard(history, :dish_soap) is none
  expect hazard(history, :vinegar) == :unrinsed
  expect hazard(history, :cold_wash) == :unrinsed
}

test "chlorine bleach rules out what reacts with it, even after a rinse" {
  var history = spilled(:felt_tip)
  history.intake.tried = [:chlorine_bleach]
  history.log.push(did(:rinse))
  for next in [Treatment.vinegar, :ammonia, :alcohol, :acetone, :peroxide, :oxygen_bleach] {
    expect hazard(history, next) == :reacts_with_chlorine
  }

  expect hazard(history, :dish_soap) is none
}

test "a patch that water changed rules out every liquid" {
  var history = spilled(:gravy)
  history.log.push(failed_patch(each(:cold_water, :rinse)))
  expect hazard(history, :dish_soap) == :water_failed_patch
}

test "peroxide is only for whites" {
  expect hazard(spilled(:tea, shade: :cream), :peroxide) == :bleaches_color
  var history = spilled(:tea, shade: :white)
  expect hazard(history, :peroxide) is none
  history.intake.garment.shade = none
  expect hazard(history, :peroxide) == :bleaches_color
}

fn allowed_by(garment: Garment) -> List<Treatment> {
  asked = [Treatment.cornstarch, :dish_soap, :peroxide, :oxygen_bleach, :iron, :tumble_dry]
  asked.filter(next => label_allows(garment, next))
}

test "the care label has its say" {
  expect allowed_by(Garment { care: :machine_cold }).size == 6
  expect allowed_by(Garment { care: :machine_warm, warnings: [:no_bleach, :no_iron, :no_tumble] })
    == [:cornstarch, :dish_soap]
  expect allowed_by(Garment { care: :hand_wash })
    == [:cornstarch, :dish_soap, :peroxide, :oxygen_bleach, :iron]
  expect allowed_by(Garment { care: :dry_clean }) == [:cornstarch, :dish_soap, :iron]
  expect allowed_by(Garment { care: :no_label }) == [:cornstarch, :dish_soap]
  expect allowed_by(Garment { care: :dry_clean_only }) == [:cornstarch]
}
