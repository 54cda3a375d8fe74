import ../rules/endings { Laundry }
import ../rules/treatments { Treatment }
import ./mentions { keeps_to }
import ./steps { patch_test }

// The words bring in no machine, heat or product that the plan doesn't allow.
claim every_plan_is_kept_to

const every_plan_is_kept_to = Treatment.all.filter(wash => wash.is_wash()).all(wash => {
  [(false, false), (false, true), (true, false), (true, true)].all(
    ((may_tumble_dry, may_iron)) => is_kept_to(Laundry { wash, may_tumble_dry, may_iron })
  )
})

fn is_kept_to(plan: Laundry) -> Bool {
  tested = washing_directions(Laundry { ..plan, needs_patch_test: true })
  [testing, washing, drying, ironing] = tested else return false
  washing_directions(plan) == tested[1..]
    and keeps_to(:cold_water, testing)
    and keeps_to(plan.wash, washing)
    and keeps_to(if plan.may_tumble_dry { :tumble_dry } else { :air_dry }, drying)
    and keeps_to(if plan.may_iron { :iron } else { :air_dry }, ironing)
}

pub fn washing_directions(plan: Laundry) -> List<Text> {
  wash = match plan.wash {
    :warm_wash => "Machine wash warm, no hotter than the label says"
    :cold_wash => "Machine wash cold, on a gentle cycle"
    else => "Hand wash in cold water"
  }

  testing: List<Text> = if plan.needs_patch_test {
    [
      "Test a hidden patch first. {patch_test(:cold_water)} If the patch changes in color or feel, stop and go to a cleaner.",
    ]
  } else {
    []
  }

  testing + [
    "{wash}, with a mild detergent that has no enzymes or bleach. Rinse well.",
    if plan.may_tumble_dry {
      "Check the spot once more. If it’s clear, tumble dry on low."
    } else {
      "Lay it flat to dry in the air. Don’t tumble dry it."
    },
    if plan.may_iron { "If it needs ironing, use a low setting." } else { "Don’t iron it." },
  ]
}
