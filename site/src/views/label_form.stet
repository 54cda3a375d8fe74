import ../rules/editing { toggled }
import ../rules/garments { Care, Fiber, Garment, Shade, Shape, Warning }
import ./chips { Check, Chips, Radio }

const fiber_hint = "Even 2% counts, and so does the lining. Cashmere is wool, rayon and lyocell are viscose, polyamide is nylon, spandex is elastane, and suede is leather. For any other, tick Unknown."

pub view LabelForm(garment: Garment, on.describe: Garment) {
  <Chips legend="Every fiber in it" hint={fiber_hint}>
    for fiber in Fiber.all {
      <Check
        is_on={garment.fibers.has(fiber)}
        on.pick={on.describe(Garment { ..garment, fibers: toggled(garment.fibers, fiber) })}
      >
        {fiber.label}
      </Check>
    }
  </Chips>
  <Chips legend="How it’s cleaned">
    for care in Care.all {
      <Radio
        group="care"
        is_on={garment.care == care}
        on.pick={on.describe(Garment { ..garment, care })}
      >
        {care.label}
      </Radio>
    }
  </Chips>
  <Chips legend="Any warnings">
    for warning in Warning.all {
      <Check
        is_on={garment.warnings.has(warning)}
        on.pick={on.describe(Garment { ..garment, warnings: toggled(garment.warnings, warning) })}
      >
        {warning.label}
      </Check>
    }
  </Chips>
  <div class="columns" style.--column-width="8rem">
    <label>
      "Color"
      <select
        id="shade"
        value={garment.shade}
        on.change={on.describe(Garment { ..garment, shade: value })}
      >
        <option value="">"Not chosen"</option>
        for shade in Shade.all { <option value={shade.name}>{shade.label}</option> }
      </select>
      <small>"Choose white only if it’s white all over."</small>
    </label>
    <label>
      "Garment"
      <select
        id="shape"
        value={garment.shape}
        on.change={on.describe(Garment { ..garment, shape: value })}
      >
        <option value="">"Not chosen"</option>
        for shape in Shape.all { <option value={shape.name}>{shape.label}</option> }
      </select>
    </label>
  </div>
}
