// The fiber table, drawn from the same function that the advice obeys.
import fields
import icons { Icon }
import extra/data_table
import widgets/dialog
import ../rules/fiber_table { ban }
import ../rules/garments { Fiber }
import ../rules/treatments { Treatment, remedies }

data Line { treatment: Treatment }
pub Line is fields.Fields

const rinses_dryings_and_washes: List<Treatment> = [
  :rinse, :air_dry, :hair_dryer, :hand_wash, :cold_wash, :warm_wash, :tumble_dry,
]

const lines: List<Line> =
  ([Treatment.blot] + remedies + rinses_dryings_and_washes).map(treatment => Line { treatment })

fn columns(own: [Fiber]) -> List<data_table.Column> {
  fibers = Fiber.all.sorted_by(fiber => not own.has(fiber)).map(fiber => {
    data_table.column(
      fiber.name,
      fiber.label,
      cell_class: if own.has(fiber) { "own-fiber" } else { "other-fiber" },
      has_data: false,
    )
  })

  [data_table.column("treatment", "Treatment", sortable: false)] + fibers
}

// `own` are the garment's fibers, which come first.
pub view FiberChart(own: List<Fiber>, on.close) {
  var explanation = "A cross for any one fiber rules a treatment out. Press a cross to see why."
  live table = data_table.table(lines, line => line.treatment.name, columns(own))

  <dialog.Dialog class="fiber-chart" aria-label="Fiber table" on.close={on.close()}>
    <div class="row">
      <h2>"What each fiber can take"</h2>
      <button class="ghost icon end" aria-label="Close" on.click={on.close()}>
        <Icon name={icons.x}/>
      </button>
    </div>
    <p class="explanation" role="status">{@explanation}</p>
    <data_table.Table
      table={@table}
      label="Treatments and fibers"
      cards={false}
      class="pin-first"
      style.max-height="68dvh"
    >
      view cell(line, field) {
        if Fiber.from_name(field) is some(fiber) {
          <Verdict treatment={line.treatment} fiber={fiber} on.explain={@explanation = value}/>
        } else {
          {line.treatment.label}
        }
      }
    </data_table.Table>
  </dialog.Dialog>
}

view Verdict(treatment: Treatment, fiber: Fiber, on.explain: Text) {
  if ban(treatment, fiber) is some(harm) {
    <button
      class="plain banned"
      aria-label="No {treatment.noun()} on {fiber.noun}"
      on.click={on.explain("{treatment.label} {harm}.")}
    >
      "✕"
    </button>
  } else {
    <span class="allowed" role="img" aria-label="Allowed">"✓"</span>
  }
}
