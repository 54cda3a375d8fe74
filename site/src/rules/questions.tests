import ./samples { did, spilled }

test "parts that a step doesn't work on stay as they were, doubt included" {
  history = History {
    ..spilled(:gravy),
    log: [did(each(:cold_water, :air_dry), [(:protein, :unsure)])],
  }

  defaults =
    history.parts().map(part => Answers { wants_parts: true }.trace(history, :glycerin, part))
  expect defaults == [some(Trace.same), some(Trace.unsure), none]
}
