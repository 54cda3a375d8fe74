// The steps behind and ahead, and the treatments that are being held back.
import icons { Icon }
import ../rules/history { History }
import ../rules/plan { likely_route }
import ../words/held_back { condition, held_back }
import ../words/note { result_of }
import ../words/plan_time { plan_time }

pub view Route(history: History) {
  ahead = likely_route(history)

  if history.log.is_empty() and ahead.is_empty() { return }

  <section class="route">
    <h3>
      if ahead.is_empty() { "What you did" } else { "The plan, if all goes well" }
    </h3>
    if not ahead.is_empty() { <p class="time muted">{plan_time(history, ahead)}</p> }
    <ol>
      for at, entry in history.log key at {
        <li class="done">
          {entry.treatment.label} " " <small class="muted">{result_of(entry)}</small>
        </li>
      }
      for at, step in ahead key at {
        <li class="ahead" aria-current={if at == 0 { "step" }}>
          {step.label}
          if condition(history, step) is some(words) { " " <small class="muted">{words}</small> }
        </li>
      }
    </ol>
  </section>
}

pub view HeldBackList(history: History) {
  held = held_back(history)

  if held.is_empty() { return }

  <section class="held-back">
    <h3>"What not to reach for"</h3>
    <ul>
      for item in held {
        <li>
          <Icon name={icons.ban}/><span><b>{item.treatment.label}</b> " {item.reason}."</span>
        </li>
      }
    </ul>
  </section>
}
