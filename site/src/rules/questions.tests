import ./samples { did, spilled }

test "parts that a step doesn't work on stay as they were, doubt included" {
  history = History {
    ..spilled(:gravy),
    log: [did(each(:cold_water, :air_dry), [(:protein, :unsure)])],
  }

  defaults =
    history.parts().map(part => Answers { wants_parts: true }.trace(history, :glycerin, part))
  expect defaults == [some(Trace.same), some(Trace.unsure), none]
}

fn named_after(history: History, spot: Trace) -> List<Part> {
  Answers { spot }.named_parts(history, :air_dry)
}

test "a part is named whatever the dampness, rinsing and unknown marks, but not for a remedy that's ruled out" {
  var history = spilled(:crayon)
  history.intake.supplies = [:iron]
  history.log = [Entry { ..did(:dish_soap), is_spill_removed_after: true }]
  expect Trace.all.map(spot => named_after(history, spot).size) == [0, 2, 2, 0]
  expect named_after(history, :same) == [:grease, :color]

  match each(0..3) {
    0 => history.intake.garment.warnings = [:no_iron]
    1 => history.intake.failed_patches = [:ice, :dish_soap]
    else => history.log.push(did(:iron, [(:wax, :same)]))
  }

  expect named_after(history, :same) == []
}

test "a part that looked gone is named, unless the answer retires the remedy that would wait" {
  var history = spilled(:blood)
  history.intake.supplies = [:vinegar]
  history.log = [
    did(:cold_water, [(:protein, :gone)]),
    did(:vinegar, [(:color, :gone)]),
    did(:rinse),
  ]
  expect named_after(history, :fainter) == [:protein] and named_after(history, :same) == []
}
