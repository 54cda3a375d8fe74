import ../rules/samples { did, spilled }
import ../rules/treatments { remedies }

fn all_words(history: History, step: Treatment) -> Text {
  "{preparation(step) else ""} {patch_test(step)} {directions(history, step).join(" ")}".lower_ascii()
}

// The proofs are about which step is chosen, so the wording mustn't slip another one in.
test "no step's directions bring in heat or another product" {
  for step in remedies + [:blot, :rinse, :air_dry] {
    words = all_words(spilled(:mystery), step)
    expect not reason(step).is_empty()
    expect step.is_hot
      or not ["warm", "hot", "iron", "dryer", "steam"].any(word => words.contains(word))
    for other in Treatment.all {
      expect other == step or not other.is_product() or not words.contains(other.noun())
    }
  }
}

test "a garment that can't be washed is sponged, and never held under the tap" {
  expect all_words(spilled(:tea, care: :dry_clean), :cold_water).contains("sponge")
  expect all_words(spilled(:tea, care: :hand_wash), :cold_water).contains("run cold water")
}

test "a headline names only the parts that are left and that the step works on" {
  var history = spilled(:gravy)
  expect headline(history, :enzyme) == "Enzyme detergent, for the grease and protein"
  history.log.push(did(:enzyme, [(:grease, :gone), (:protein, :fainter)]))
  expect headline(history, :enzyme) == "Enzyme detergent again, for the protein"
  expect headline(history, :rinse) == "Rinse out the enzyme detergent"
}
