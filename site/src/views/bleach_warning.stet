import ../rules/history { History }
import ../words/steps { bleach_warning }

pub view BleachWarning(history: History) {
  if bleach_warning(history) is some(warning) { <p class="alert warning">{warning}</p> }
}
