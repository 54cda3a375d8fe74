// A drawing of the garment, with a close-up that takes its stain apart.
import ../rules/garments { Garment, Shape }
import ../rules/history { History }
import ../rules/stains { Part, Spill, parts_in }
import ./spill_picker { splat }

const full_turn = 6.2832

// Until a garment and a color are chosen, the drawing is of a plain piece of undyed cloth.
const undyed: Literal = "#e4ded2"

table outline(shape: Shape?) -> Literal {
  none        => "M44 52Q130 44 226 52Q232 150 226 250Q130 258 44 250Q38 150 44 52Z"
  :shirt      => "M100 38Q130 28 160 38L206 56 246 116 212 138 196 114V258Q130 282 64 258V114L48 138 14 116 54 56Z"
  :sweater    => "M102 40Q130 56 158 40L200 54Q218 62 223 86L248 232 220 238 195 122V262H65V122L40 238 12 232 37 86Q42 62 60 54Z"
  :jacket     => "M106 32H154L208 54Q218 58 221 76L244 240 214 246 196 128 200 266Q146 282 130 240Q114 282 60 266L64 128 46 246 16 240 39 76Q42 58 52 54Z"
  :dress      => "M90 16H105Q130 62 155 16H170Q168 48 182 60L174 100Q210 170 226 274Q130 304 34 274Q50 170 86 100L78 60Q92 48 90 16Z"
  :trousers   => "M68 24H192L210 286H152L130 112 108 286H50Z"
  :tablecloth => "M58 84H202L240 160 244 206Q230 216 214 210V278H202L198 212Q164 224 130 212Q96 224 62 212L58 278H46V210Q30 216 16 206L20 160Z"
}

table seams(shape: Shape?) -> Literal {
  none        => "M55 62Q130 55 215 62Q221 150 215 240Q130 247 55 240Q49 150 55 62Z"
  :shirt      => "M100 38 130 66 160 38 164 68 146 80 130 66 114 80 96 68ZM130 66V270M54 56 64 114M206 56 196 114M80 106H108V134L94 140 80 134Z"
  :sweater    => "M94 43Q130 74 166 43M65 246H195M60 54 65 122M200 54 195 122M15 217 43 223M245 217 217 223"
  :jacket     => "M106 32 130 168 154 32M106 32 86 68 100 74 90 88 130 168 170 88 160 74 174 68 154 32M130 168V240M74 212H106M154 212H186M52 54 64 128M208 54 196 128M109 48H151"
  :dress      => "M84 91H176M86 100H174M102 150 82 284M162 170 178 284"
  :trousers   => "M67 42H193M130 42V112M96 42Q92 70 65 72M164 42Q168 70 195 72M51 272H110M150 272H209"
  :tablecloth => "M20 160H240M46 210 62 212M198 212 214 210M72 172V214M130 172V212M188 172V214M62 124a30 16 0 1 0 0-.1ZM74 124a18 9 0 1 0 0-.1Z"
}

fn paint(part: Part, spills: [Spill]) -> Literal {
  match part {
    :wax => "#b9a7d6"
    :grit => "#6b655c"
    :grease => "#e3b92f"
    :protein => "#e58f7d"
    :sugar => "#86c9c4"
    :resin => "#6f8fa8"
    :tannin => "#bd8445"
    :color => (spills.first_where(spill => parts_in(spill).has(:color)) else Spill.mystery).tint
  }
}

// How large to draw a part, from 0 to 1. It shrinks each time that it's reported fainter.
fn scale(history: History, part: Part) -> F64 {
  match history.status(part) {
    :showing => 4.0 / F64(4 + history.log.count(entry => entry.trace_of(part) == :fainter))
    :unsure | :unsure_when_dry | :looks_gone => 0.55
    :gone => 0.0
  }
}

pub view Specimen(history: History) {
  <figure>
    <svg viewBox="0 0 440 330" role="img" aria-label="The garment, and a close-up of its stain">
      <defs>
        <pattern id="weave" width="16" height="16" patternUnits="userSpaceOnUse">
          <path class="thread" d="M0 2H8M0 6H8M10 0V8M14 0V8M2 8V16M6 8V16M8 10H16M8 14H16"/>
        </pattern>
      </defs>
      <Clothing history={history}/>
      <path class="leader" d="M176 106 372 118M148 152 274 282"/>
      <circle class="leader" cx="162" cy="129" r="27"/>
      <CloseUp history={history}/>
    </svg>
    <figcaption>
      if history.parts().is_empty() {
        <p class="muted">"Pick a spill to see what it’s made of."</p>
      }
      <ul class="parts">
        for part in history.parts() {
          <li data-status={history.status(part)}>
            <i style.background-color={paint(part, history.intake.spills)}></i>
            <b>{part.label}</b>
            if not history.log.is_empty() { " {history.status(part).label}" }
          </li>
        }
        if history.may_have_unknown_mark() {
          <li><i class="unknown-key"></i><b>"Unknown mark"</b> " may remain"</li>
        }
      </ul>
    </figcaption>
  </figure>
}

view Clothing(history: History) {
  garment = history.intake.garment
  left = history.showing().sum(part => scale(history, part)) / F64(max(1, history.parts().size))

  <path class="cloth" d={outline(garment.shape)} fill={garment.shade?.paint else undyed}/>
  <path class="seams" d={seams(garment.shape)}/>
  if history.may_have_unknown_mark() {
    <g transform="translate(162 129) scale(0.7)"><UnknownMark/></g>
  }
  <g class="stain" opacity="{left.round_to(2)}">
    for at, spill in history.intake.spills key at {
      <path
        d={splat}
        fill={spill.tint}
        transform="translate(162 129) scale(0.56) rotate({at * 50})"
      />
    }
  </g>
}

view CloseUp(history: History) {
  parts = history.parts()

  // An unknown mark takes the first place in the ring.
  first = if history.may_have_unknown_mark() { 1 } else { 0 }
  places = first + parts.size
  spread = if places == 1 { 0.0 } else { 24.0 + 3.0 * F64(places) }
  full_size = if places == 1 { 2.0 } else { 1.6 - 0.08 * F64(places) }

  <g transform="translate(332 206)">
    <circle class="lens" r="96" fill={history.intake.garment.shade?.paint else undyed}/>
    for at, part in parts key part.name {
      angle = full_turn * F64(first + at) / F64(places)
      <g transform="translate({spread * angle.sin()} {-spread * angle.cos()}) rotate({at * 83})">
        <path
          class="blob"
          data-part={part}
          data-status={history.status(part)}
          d={splat}
          style.color={paint(part, history.intake.spills)}
          style.scale="{(full_size * scale(history, part)).round_to(2)}"
        />
      </g>
    }
    <circle r="93" fill="url(#weave)"/>
    if history.may_have_unknown_mark() { <g transform="translate(0 {-spread})"><UnknownMark/></g> }
  </g>
}

view UnknownMark() {
  <g class="unknown-mark"><path d={splat}/><text y="11">"?"</text></g>
}

// The care label as it's been described, to compare with the real one.
pub view CareLabel(garment: Garment) {
  <ul class="care-label" aria-label="Care label">
    <li><b>{garment.fibers.map(fiber => fiber.label).join(" · ")}</b></li>
    <li>{garment.care.label}</li>
    for warning in garment.warnings { <li>{warning.label}</li> }
  </ul>
}
