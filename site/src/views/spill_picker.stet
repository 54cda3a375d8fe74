import widgets/combobox { MultiSelect, Option }
import ../rules/editing { toggled }
import ../rules/stains { Spill, search }

const common: List<Spill> = [
  :gravy, :red_wine, :coffee, :latte, :tomato, :oil, :blood, :grass, :ink, :chocolate,
  :colored_candle, :mystery,
]

// An outline about 30 units in radius, around the origin.
pub const splat: Literal = "M-4-24C4-33 14-28 14-19S31-19 31-8 19 0 23 9 21 28 11 23 2 32-8 30-10 16-21 18-35 5-26-2-30-19-21-21-10-17-4-24ZM30 21a3.5 3.5 0 1 0 .1 0ZM-29-31a2.5 2.5 0 1 0 .1 0ZM24-30a2 2 0 1 0 .1 0Z"

fn options(spills: [Spill]) -> List<Option> {
  spills.map(spill => Option { value: spill.name, label: spill.label })
}

pub view SpillPicker(chosen: List<Spill>, on.choose: List<Spill>) {
  var typed = ""

  <div class="tiles">
    for at, spill in common key spill.name {
      <button
        type="button"
        class="plain"
        aria-pressed={chosen.has(spill)}
        on.click={on.choose(toggled(chosen, spill))}
      >
        <svg viewBox="-42 -42 84 84" aria-hidden="true">
          <path d={splat} fill={spill.tint} transform="rotate({at * 67})"/>
        </svg>
        {spill.label}
      </button>
    }
  </div>
  <div class="search">
    <label for="spill-search">"Or search all {Spill.all.size} spills"</label>
    <MultiSelect
      id="spill-search"
      placeholder="Curry, lipstick, mud…"
      chosen={options(chosen)}
      options={options(search(@typed))}
      on.search={@typed = value}
      on.change={on.choose(value.filter_map(option => Spill.from_name(option.value)))}
    />
  </div>
}
