// A stain adviser, which proposes one treatment at a time.
import icons { Icon }
import widgets/dialog
import widgets/toasts
import ./desk
import ./rules/history { History }
import ./views/advice { Advice }
import ./views/examples { Examples }
import ./views/fiber_chart { FiberChart }
import ./views/intake { IntakeForm }
import ./views/route { HeldBackList, Route }
import ./views/specimen { CareLabel, Specimen }

view Page() {
  var shows_table = false
  live shown = desk.current else History { intake: desk.draft }

  <div id="top" class="page" class.advising={desk.current is not none}>
    <header>
      <hgroup>
        <h1>"Get This " <span>"Stain"</span> " Out"</h1>
        <p>"Most spills are several stains at once. Take them out in the right order."</p>
      </hgroup>
      <div class="row">
        <button on.click={@shows_table = true}><Icon name={icons.table_2}/>"Fiber table"</button>
        if desk.current is not none {
          <button on.click={desk.ask_to_start_over()}>
            <Icon name={icons.rotate_ccw}/>"Start over"
          </button>
        }
      </div>
    </header>
    <main>
      <div class="work stack">
        if desk.current is some(history) {
          <Advice history={history}/>
          <HeldBackList history={history}/>
        } else {
          if desk.is_unreadable {
            <p class="alert warning" role="alert">
              "Your saved stain couldn’t be read, so the form is empty. If you had begun on it, tick all that you used under “Tried”."
            </p>
          }
          <IntakeForm/>
        }
      </div>
      <aside>
        <Specimen history={@shown}/>
        if not @shown.intake.garment.fibers.is_empty() {
          <CareLabel garment={@shown.intake.garment}/>
        }
        if desk.current is some(history) {
          <Route history={history}/>
        } else if desk.draft.spills.is_empty() and not desk.is_editing {
          <Examples/>
        }
      </aside>
    </main>
    <footer>
      "This is general household advice, and the page can’t see your garment. Take anything precious straight to a cleaner."
    </footer>
    if @shows_table {
      <FiberChart own={@shown.intake.garment.fibers} on.close={@shows_table = false}/>
    }
    <dialog.ConfirmDialog/>
    <toasts.ToastList/>
  </div>
}
