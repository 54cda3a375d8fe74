// How long the steps ahead will take.
import ../rules/history { Entry, History }
import ../rules/treatments { Treatment }
import ./steps { minutes }

const minutes_a_step = 5

pub fn plan_time(history: History, ahead: [Treatment]) -> Text {
  work = ahead.sum(step => minutes_a_step + minutes(step))
  drying: Text = match dryings(history, ahead) {
    0 => "no drying"
    1 => "1 drying, which takes hours"
    several => "{several} dryings, which take hours each"
  }

  "About {work} minutes, and {drying}."
}

// The dry checks ahead that will leave damp cloth to dry in the air.
fn dryings(take history: History, ahead: [Treatment]) -> Int {
  var count = 0
  for step in ahead {
    if step == :air_dry and history.may_be_damp() { count += 1 }
    history.log.push(Entry { treatment: step, outcome: :done([]) })
  }

  count
}
