import ./samples { did, spilled }

test "a finished rinse takes its fixed answers, even with a later product on the cloth" {
  var history = spilled(:tea)
  history.log = [
    did(:cold_water, [(:tannin, :gone)]),
    Entry { treatment: :vinegar, outcome: :abandoned },
  ]
  fixed = did(:cold_water, [(:tannin, :fainter)])
  correct(edit history, 0, fixed)
  expect history.log[0] == fixed and history.unrinsed() == [:vinegar]
}
