import ./samples { did, failed_patch, spilled }

test "a part isn't gone until it's been checked on dry cloth" {
  var history = spilled(:gravy)
  history.log.push(did(:dish_soap, [(:grease, :gone), (:protein, :gone), (:color, :unsure)]))
  expect history.parts().map(part => history.status(part)) == [:looks_gone, :looks_gone, :unsure]
  expect history.may_remain() == [:grease, :protein, :color]

  history.log.push(did(:air_dry, [(:grease, :same), (:protein, :gone), (:color, :unsure)]))
  expect history.parts().map(part => history.status(part)) == [:showing, :gone, :unsure_when_dry]
  expect history.may_remain() == [:grease, :color]
}

test "a saved step that says a part is both gone and still there doesn't count it gone" {
  seen: List<(Part, Trace)> = [(:tannin, :gone), (:tannin, each(:same, :fainter, :unsure))]
  history = History { ..spilled(:tea), log: [did(:air_dry, each(seen, seen.reversed()))] }
  expect history.status(:tannin) == if seen[1].1 == :unsure { :unsure_when_dry } else { :showing }
}

test "a product stays on the cloth until a full rinse" {
  var history = spilled(:tea)
  history.intake.tried = [:salt, :vinegar, :cold_water]
  expect history.unrinsed() == [:vinegar, :salt]
  history.log.push(did(:cold_water))
  expect history.unrinsed().is_empty()

  history.log.extend([failed_patch(:dish_soap), did(:air_dry), failed_patch(:rinse)])
  expect history.unrinsed() == [:dish_soap]
  expect history.failed_patches() == [:dish_soap, :rinse]
}

test "cloth may be damp from any liquid until it has been dried" {
  var history = spilled(:oil)
  expect not history.may_be_damp()
  history.intake.tried = [:hot_water]
  expect history.may_be_damp()
  history.log.extend([did(:air_dry), did(:cornstarch)])
  expect not history.may_be_damp()
  history.log.push(did(:rinse))
  expect history.may_be_damp()
}

test "a part that's spilled again is there until it's reported gone again" {
  var history = spilled(:tea)
  history.log = [
    Entry { ..did(:air_dry, [(:tannin, :gone)]), spilled_after: [:tannin] },
    did(:rinse),
  ]
  expect history.status(:tannin) == :showing
  history.log.push(did(:cold_water, [(:tannin, :gone)]))
  expect history.status(:tannin) == :looks_gone
  history.log.push(did(:air_dry, [(:tannin, :gone)]))
  expect history.status(:tannin) == :gone
}

test "what's ticked late counts as just used, for as long as it's ticked" {
  var history = spilled(:oil)
  history.log = [did(:rinse), Entry { ..did(:air_dry), tried_after: [:salt, :cold_water] }]
  history.intake.tried = [:vinegar, :salt, :cold_water]
  expect history.unrinsed() == [:salt] and history.may_be_damp()
  history.intake.tried = [:vinegar, :salt]
  expect history.unrinsed() == [:salt] and not history.may_be_damp()
  history.intake.tried = [:vinegar]
  expect history.unrinsed().is_empty() and not history.may_be_damp()
}
