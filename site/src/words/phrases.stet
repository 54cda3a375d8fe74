// Small pieces of English that the rest of the wording shares.
import ../rules/stains { Part }
import ../rules/treatments { Treatment }

pub fn listed(words: [Text]) -> Text {
  if words.size <= 2 { return words.join(" and ") }
  "{words[..words.size - 1].join(", ")} and {words[words.size - 1]}"
}

pub fn part_names(parts: [Part], also: Str? = none) -> Text {
  var names = parts.map(part => part.label.lower_ascii())
  if also is some(name) { names.push(name) }
  listed(names)
}

// What has to be gone first, worded to follow "the".
pub fn awaited_names(parts: [Part], has_unknown_mark: Bool) -> Text {
  part_names(parts, also: if has_unknown_mark { "unknown mark" } else { none })
}

pub fn treatment_names(treatments: [Treatment]) -> Text {
  listed(treatments.map(treatment => treatment.noun()))
}

// What these products leave in cloth. The washes all leave the same thing, which is named once.
pub fn residue_names(products: [Treatment]) -> Text {
  var names = List<Text>()
  for product in products {
    name = if product.is_wash() { "laundry detergent" } else { product.noun() }
    if not names.has(name) { names.push(name) }
  }

  listed(names)
}

expect part_names([:wax]) == "wax"
expect part_names([:wax, :color]) == "wax and color"
expect part_names([:grease, :protein, :color]) == "grease, protein and color"
