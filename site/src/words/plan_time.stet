// How long the steps ahead will take.
import ../rules/history { History }
import ../rules/plan { dryings }
import ../rules/treatments { Treatment }
import ./steps { minutes }

const minutes_a_step = 5

pub fn plan_time(history: History, ahead: [Treatment]) -> Text {
  work = ahead.sum(step => minutes_a_step + minutes(step))
  drying: Text = match dryings(history, ahead) {
    0 => "no drying"
    1 => "1 drying, which takes hours"
    several => "{several} dryings, which take hours each"
  }

  "About {work} minutes, and {drying}."
}
