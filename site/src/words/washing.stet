import ../rules/endings { Laundry }

pub fn washing_directions(plan: Laundry) -> List<Text> {
  wash = match plan.wash {
    :warm_wash => "Machine wash warm, no hotter than the label says"
    :cold_wash => "Machine wash cold, on a gentle cycle"
    else => "Hand wash in cold water"
  }

  [
    "{wash}, with a mild detergent that has no enzymes or bleach. Rinse well.",
    if plan.may_tumble_dry {
      "Check the spot once more. If it’s clear, tumble dry on low."
    } else {
      "Lay it flat to dry in the air. Don’t tumble dry it."
    },
    if plan.may_iron { "If it needs ironing, use a low setting." } else { "Don’t iron it." },
  ]
}
