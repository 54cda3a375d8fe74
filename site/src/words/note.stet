// The note for a professional cleaner.
import ../rules/garments { Garment }
import ../rules/history { Entry, History, Trace }
import ../rules/treatments { sets }
import ./phrases { awaited_names, listed, part_names, residue_names, treatment_names }

pub data Section { key heading: Text, lines: List<Text> }

pub fn note(history: History) -> List<Section> {
  (intake, garment) = (history.intake, history.intake.garment)
  label = [garment.care.label] + garment.warnings.map(warning => warning.label)
  spills = listed(intake.spills.map(spill => spill.label.lower_ascii()))
  maybe_set = history.may_remain().filter(part => intake.tried.any(tried => sets(tried, part)))

  sections = [
    line("Garment", garment_words(garment)),
    line("Care label", label.join(", ").lower_ascii()),
    line("Spilled", spills),
    line("May remain", what_may_remain(history)),
    line("Tried at first", treatment_names(intake.tried)),
    line("That may have set", part_names(maybe_set)),
    Section { heading: "Steps taken", lines: history.log.map(entry => summary(entry)) },
    line("Changed a test patch", treatment_names(history.failed_patches())),
    line("Not rinsed out", residue_names(history.unrinsed())),
    line("Please", request(history)),
  ]

  sections.filter(section => not section.lines.is_empty())
}

pub fn note_text(history: History) -> Text {
  sections = note(history).map(section => "{section.heading}:\n  {section.lines.join("\n  ")}")
  "For the cleaner\n{sections.join("\n")}"
}

fn line(heading: Str, text: Str) -> Section {
  Section { heading, lines: if text.is_empty() { [] } else { [text] } }
}

fn garment_words(garment: Garment) -> Text {
  made_of = "made of {listed(garment.fibers.map(fiber => Text(fiber.noun)))}"
  look = "{garment.shade?.label else ""} {garment.shape?.label else ""}".lower_ascii()
  if look.is_blank() { made_of } else { "{look.trim()}, {made_of}" }
}

fn what_may_remain(history: History) -> Text {
  if history.is_out() { return "nothing that I can see" }
  unknown: Str? = if history.may_have_unknown_mark() { "an unknown mark" } else { none }
  part_names(history.may_remain(), also: unknown)
}

fn request(history: History) -> Text {
  at_risk = history.may_remain().filter(part => part.is_set_by_heat)
  awaited = awaited_names(at_risk, history.may_have_unknown_mark())
  if awaited.is_empty() { return "check the spot before cleaning" }
  "use no heat or steam until you have removed the {awaited}"
}

fn summary(entry: Entry) -> Text {
  seen = result_of(entry)
  if seen.is_empty() { entry.treatment.label } else { "{entry.treatment.label}: {seen}" }
}

pub fn result_of(entry: Entry) -> Text {
  findings = match entry.outcome {
    :patch_changed => return "the test patch changed"
    :abandoned => return "started but not finished"
    :done(seen) => seen
  }

  is_dry = entry.treatment.is_drying()
  var reports = List<Text>()
  if entry.spot is some(spot) { reports.push("spot {trace_words(spot.trace, is_dry)}") }
  for finding in findings {
    if entry.spot is some(spot) and not spot.named.has(finding.part) { continue }
    reports.push("{part_names([finding.part])} {trace_words(finding.trace, is_dry)}")
  }

  if entry.other_mark == :yes { reports.push("another mark seen") }
  if entry.other_mark == :unsure { reports.push("perhaps another mark") }
  reports.join(", ")
}

table trace_words(trace: Trace, is_dry: Bool) -> Str {
  :gone    | true  => "gone"
  :gone    | false => "looked gone"
  :fainter | _     => "fainter"
  :same    | _     => "unchanged"
  :unsure  | _     => "unclear"
}
