// Ready-made stains, for someone who has spilled nothing yet.
import ../desk
import ../rules/garments { Garment }
import ../rules/history { Intake }
import ./spill_picker { splat }

data Example { key title: Text, intake: Intake }

const examples: List<Example> = [
  Example {
    title: "Gravy on a wool-blend jacket",
    intake: Intake {
      spills: [:gravy],
      garment: Garment {
        shape: :jacket,
        shade: :gray,
        fibers: [:wool, :polyester],
        care: :dry_clean,
      },
      supplies: [:cornstarch, :enzyme, :vinegar],
    },
  },
  Example {
    title: "Red wine on a shirt, already salted",
    intake: Intake {
      spills: [:red_wine],
      garment: Garment { shape: :shirt, shade: :white, fibers: [:cotton], care: :machine_warm },
      tried: [:salt],
      supplies: [:dish_soap, :vinegar, :peroxide],
    },
  },
  Example {
    title: "A red candle on a linen tablecloth",
    intake: Intake {
      spills: [:colored_candle],
      garment: Garment { shape: :tablecloth, shade: :cream, fibers: [:linen], care: :machine_warm },
      supplies: [:iron, :alcohol, :oxygen_bleach],
    },
  },
]

pub view Examples() {
  <section>
    <h3>"Nothing spilled? Try one of these."</h3>
    for example in examples {
      <button on.click={desk.begin(example.intake)}>
        <svg viewBox="-38 -38 76 76" aria-hidden="true">
          <path d={splat} fill={example.intake.spills[0].tint}/>
        </svg>
        {example.title}
      </button>
    }
  </section>
}
