// The four questions that come before any advice.
import icons { Icon }
import widgets/tabs
import ../desk
import ../rules/editing { toggled }
import ../rules/history { Intake }
import ../rules/treatments { Treatment, supplies }
import ./chips { Check, Chips }
import ./label_form { LabelForm }
import ./spill_picker { SpillPicker }

table Topic | label: Str | question: Str                   | hint: Str {
  spill     | "Spill"    | "What was spilled?"             | "Pick everything that landed on the spot."
  garment   | "Label"    | "What does the care label say?" | "Look inside the collar or a side seam."
  tried     | "Tried"    | "What has been tried?"          | "If nothing has, so much the better. Go straight on."
  cupboard  | "Supplies" | "Which supplies are at hand?"   | "You’ll also need cold water and a white cloth."
}

// What has to be answered before there can be any advice.
fn Topic.gap(self, draft: Intake) -> Str? {
  match self {
    :spill if draft.spills.is_empty() => "Pick at least one spill."
    :garment if draft.garment.fibers.is_empty() =>
      "Tick at least one fiber, or Unknown if you can’t tell."
    else => none
  }
}

pub view IntakeForm() {
  var topic = Topic.spill
  var shows_gaps = false

  fn finish() {
    @shows_gaps = true
    match Topic.all.first_where(asked => asked.gap(desk.draft) is not none) {
      some(unanswered) => go_to(unanswered)
      none => desk.begin(desk.draft)
    }
  }

  fn go_to(next: Topic) {
    @topic = next
    desk.show_heading()
  }

  <section class="sheet stack">
    if desk.is_editing {
      <div class="editing alert primary">
        <p>"You’re editing this stain’s details. Your steps are kept."</p>
        <button on.click={desk.cancel_edit()}>"Cancel"</button>
      </div>
    }
    <tabs.Tabs
      id="topics"
      aria-label="Questions"
      items={Topic.all}
      selected={@topic}
      on.select={@topic = value}
    >
      view label(tab) { "{Int(tab) + 1}. {tab.label}" }
    </tabs.Tabs>
    <tabs.Panel id="topics" class="stack" style.--gap="1.25rem">
      <hgroup><h2 id="heading" tabindex="-1">{@topic.question}</h2><p>{@topic.hint}</p></hgroup>
      if @shows_gaps and @topic.gap(desk.draft) is some(gap) {
        <p class="alert danger" role="alert">{gap}</p>
      }
      <Fields topic={@topic} draft={desk.draft}/>
    </tabs.Panel>
    <div class="row buttons">
      if Topic.all.get(Int(@topic) - 1) is some(previous) {
        <button class="ghost" on.click={go_to(previous)}>"Back"</button>
      }
      if Topic.all.get(Int(@topic) + 1) is some(next) {
        <button class="primary end" on.click={go_to(next)}>
          "Next"<Icon name={icons.arrow_right}/>
        </button>
      } else {
        <button class="primary end" on.click={finish()}>"Get advice"</button>
      }
    </div>
  </section>
}

view Fields(topic: Topic, draft: Intake) {
  match topic {
    :spill => <SpillPicker
      chosen={draft.spills}
      on.choose={desk.set_draft(Intake { ..draft, spills: value })}
    />
    :garment => <LabelForm
      garment={draft.garment}
      on.describe={desk.set_draft(Intake { ..draft, garment: value })}
    />
    :tried => {
      <Tried legend="Products" choices={products} draft={draft}/>
      <Tried legend="Water, washing and heat" choices={water_washing_and_heat} draft={draft}/>
      <FailedPatches draft={draft}/>
    }
    :cupboard => <Supplies draft={draft}/>
  }
}

// The hair dryer is heat too, but the page only knows it as a supply for its own dry checks. That
// an earlier use can't be ticked is one of README.md's known limits.
const water_washing_and_heat: List<Treatment> = Treatment.all.filter(
  choice => choice == :cold_water or choice.is_wash() or (choice.is_hot and choice != :hair_dryer)
)

const products: List<Treatment> =
  Treatment.all.filter(choice => choice.is_product() and not choice.is_wash())

view Tried(legend: Str, choices: List<Treatment>, draft: Intake) {
  <Chips legend={legend}>
    for choice in choices {
      <Check
        is_on={draft.tried.has(choice)}
        on.pick={desk.set_draft(Intake { ..draft, tried: toggled(draft.tried, choice) })}
      >
        {choice.label}
      </Check>
    }
  </Chips>
}

view FailedPatches(draft: Intake) {
  // These stay listed when they're unticked, so that a slip can be put right.
  var listed = Treatment.all.filter(
    choice => desk.patches_before_edit.has(choice) or draft.failed_patches.has(choice)
  )

  if @listed.is_empty() { return }
  <Chips legend="Ruled out">
    for choice in @listed {
      <Check
        is_on={draft.failed_patches.has(choice)}
        on.pick={desk.set_draft(Intake {
          ..draft,
          failed_patches: toggled(draft.failed_patches, choice),
        })}
      >
        "{choice.label} changed a test patch"
      </Check>
    }
  </Chips>
}

view Supplies(draft: Intake) {
  <Chips legend="Tick all that you have">
    for supply in supplies {
      <Check
        is_on={draft.supplies.has(supply)}
        on.pick={desk.set_draft(Intake { ..draft, supplies: toggled(draft.supplies, supply) })}
      >
        {supply.label}
      </Check>
    }
  </Chips>
}
