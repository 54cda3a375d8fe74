// The plan, if all goes well. It's only a forecast, and the planner chooses each step afresh.
import ./history { Entry, Finding, History }
import ./planner { next_step }
import ./questions { targets }
import ./treatments { Treatment }

// The steps from here to the end, if each one clears all that it works on.
pub fn likely_route(take history: History) -> List<Treatment> {
  var route = List<Treatment>()
  while next_step(history) is some(step) {
    cleared = if step.is_drying() {
      history.may_remain().filter(part => history.status(part) != :showing)
    } else {
      targets(history, step)
    }

    route.push(step)
    history.log.push(Entry {
      treatment: step,
      outcome: :done(cleared.map(part => Finding { part, trace: :gone })),
    })
  }

  route
}

// The dry checks ahead that will leave damp cloth to dry in the air. The steps are replayed with
// empty answers, since dampness depends on which steps were done, and not on what was seen.
pub fn dryings(take history: History, ahead: [Treatment]) -> Int {
  var count = 0
  for step in ahead {
    if step == :air_dry and history.may_be_damp() { count += 1 }
    history.log.push(Entry { treatment: step, outcome: :done([]) })
  }

  count
}
