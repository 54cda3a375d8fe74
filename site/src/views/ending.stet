// The last screen: washing directions, or a note for a cleaner.
import icons { Icon }
import widgets/toasts
import ../desk
import ../rules/endings { Ending, Laundry, ending, laundry, worth_fetching }
import ../rules/history { History }
import ../words/note { note, note_text }
import ../words/washing { washing_directions }
import ./bleach_warning { BleachWarning }

table verdict(end: Ending) -> (Str, Str) {
  :wash                      => ("It’s out. Now wash it.", "You saw nothing left on dry cloth. A wash will even out the spot.")
  :may_be_out                => ("It may be out. Wash it cold.", "You couldn’t tell on dry cloth, so keep heat away. If a mark shows after the wash, take this note to a cleaner.")
  :cleaner(:not_washable)    => ("It’s out. Tell your cleaner.", "This one shouldn’t be washed at home. Take this note along when it’s next cleaned.")
  :cleaner(:unrinsed_bleach) => ("This one needs a cleaner", "The chlorine bleach can’t be rinsed out at home, so it isn’t safe to go on.")
  :cleaner(:too_fragile)     => ("This one needs a cleaner", "Two treatments have changed a test patch, so it isn’t safe to try more.")
  :cleaner(:stopped)         => ("Over to a cleaner", "Take it in soon, since a fresh stain comes out more easily.")
  :cleaner(:nothing_left)    => ("This one needs a cleaner", "Nothing else that you have is both safe for it and likely to help.")
  :lacks_details             => ("Some details are missing", "There’s no advice without a spill and a fiber. Edit the details to add them.")
}

// `children` are the buttons that lead back to the work.
pub view EndingCard(history: History, children: view()) {
  (title, detail) = verdict(ending(history))

  <section class="sheet stack">
    <hgroup><h2 id="heading" tabindex="-1">{title}</h2><p>{detail}</p></hgroup>
    <BleachWarning history={history}/>
    if ending(history) is :wash | :may_be_out and laundry(history) is some(plan) {
      <Washing plan={plan}/>
      if ending(history) == :may_be_out { <Note history={history}/> }
    } else if ending(history) != :lacks_details {
      if not history.is_out() {
        <p class="alert warning">
          "If it’s damp, let it dry in the air. Keep it out of the dryer, and don’t iron it."
        </p>
      }
      <WorthFetching history={history}/>
      <Note history={history}/>
      if laundry(history) is some(plan) {
        <details>
          <summary>"No cleaner? You can still wash it cold"</summary><Washing plan={plan}/>
        </details>
      }
    }
    <div class="row buttons">
      children()
      <button class="end" on.click={desk.ask_to_start_over()}>"Start another stain"</button>
    </div>
  </section>
}

view Washing(plan: Laundry) {
  <ol class="directions">
    for line in washing_directions(plan) { <li>{line}</li> }
  </ol>
}

view WorthFetching(history: History) {
  if not worth_fetching(history).is_empty() {
    <div class="fetch">
      <p>"If you can get one of these, there’s more to try."</p>
      <div class="row">
        for supply in worth_fetching(history) {
          <button on.click={desk.add_supply(supply)}>"Try {supply.noun()}"</button>
        }
      </div>
    </div>
  }
}

view Note(history: History) {
  action copy_note() {
    skip if running

    if await Clipboard.write(note_text(history)) {
      toasts.show("The note is copied.", kind: :success)
    } else {
      toasts.show("This browser wouldn’t copy the note.", kind: :error)
    }
  }

  <article class="note">
    <h3>"For the cleaner"</h3>
    <dl>
      for section in note(history) {
        <div>
          <dt>{section.heading}</dt>
          for at, line in section.lines key at { <dd>{line}</dd> }
        </div>
      }
    </dl>
  </article>
  <div class="row">
    <button class="primary" on.click={copy_note()}>
      <Icon name={icons.clipboard}/>"Copy the note"
    </button>
    <button on.click={Window.print()}><Icon name={icons.printer}/>"Print it"</button>
  </div>
}
