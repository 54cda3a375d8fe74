// What can be spilled, and the parts that each spill leaves in the cloth.
import json { Json }
import text_search

// `sign` is how someone can tell that the part is still there.
pub table Part | label: Str | is_set_by_heat: Bool | sign: Str {
  wax          | "Wax"      | false                | "A raised or stiff layer"
  grit         | "Grit"     | false                | "Dull specks down in the weave"
  grease       | "Grease"   | true                 | "A dark, slick or see-through patch"
  protein      | "Protein"  | true                 | "A crust, or a cloudy or slimy film"
  sugar        | "Sugar"    | true                 | "A sticky or stiff feel"
  resin        | "Resin"    | true                 | "A glossy skin, or a sharp line of ink"
  tannin       | "Tannin"   | true                 | "A tan shadow with a darker rim"
  color        | "Color"    | true                 | "A tint of the spill’s own color"
}

pub Part is Json

// The heat promise leans on this column, so it's said a second time, by name.
claim every part: Part { part.is_set_by_heat == (part is not :wax | :grit) }

// `also` has other things that stain in the same way, so that a search finds them.
pub table Spill  | label: Str          | tint: Literal | also: Str {
  gravy          | "Gravy"             | "#8a5426"     | "stew, meat juice"
  red_wine       | "Red wine"          | "#8c1d45"     | "port, sangria"
  coffee         | "Black coffee"      | "#5d3a1e"     | "espresso"
  latte          | "Milky coffee"      | "#b08356"     | "latte, milky tea"
  tomato         | "Tomato sauce"      | "#cf3f22"     | "pizza, salsa, pasta"
  oil            | "Cooking oil"       | "#d6b13a"     | "butter, fat, lotion"
  blood          | "Blood"             | "#9c1717"     | ""
  grass          | "Grass"             | "#5c9232"     | "leaves"
  ink            | "Ballpoint ink"     | "#2b3f9e"     | "pen, biro"
  chocolate      | "Chocolate"         | "#4f2c1b"     | "cocoa"
  lipstick       | "Lipstick"          | "#d12f5e"     | "tinted balm"
  colored_candle | "Colored candle"    | "#e0685c"     | "wax"
  white_candle   | "White candle"      | "#e6dcc0"     | "wax"
  baby_formula   | "Baby formula"      | "#e8dab0"     | "spit-up"
  barbecue       | "Barbecue sauce"    | "#7a2a17"     | "BBQ, brown sauce"
  beer           | "Beer"              | "#d49b2c"     | "cider"
  beets          | "Beets"             | "#97195c"     | "beetroot, red cabbage"
  berries        | "Berries"           | "#5d2a78"     | "jam, grape juice, cherries"
  cola           | "Cola"              | "#47281a"     | "soda, sports drink"
  crayon         | "Crayon"            | "#2f8fbf"     | "shoe polish"
  curry          | "Curry"             | "#d98a14"     | "turmeric"
  egg            | "Egg"               | "#efbf2e"     | ""
  felt_tip       | "Felt-tip pen"      | "#17857a"     | "marker, food coloring"
  foundation     | "Foundation"        | "#c9936b"     | "makeup, mascara"
  juice          | "Fruit juice"       | "#f09a26"     | "orange, apple"
  ice_cream      | "Ice cream"         | "#eab3ad"     | "milkshake, yogurt"
  ketchup        | "Ketchup"           | "#bd2116"     | ""
  mayonnaise     | "Mayonnaise"        | "#e7d99a"     | "salad dressing"
  milk           | "Milk"              | "#e5dfcd"     | "cream, cheese"
  motor_oil      | "Motor oil"         | "#35312b"     | "bike chain grease"
  mud            | "Mud"               | "#6f5a3e"     | "dirt, soil"
  mustard        | "Mustard"           | "#d9ae12"     | ""
  nail_polish    | "Nail polish"       | "#c2185b"     | "varnish"
  soy_sauce      | "Soy sauce"         | "#402415"     | ""
  sweat          | "Sweat"             | "#d8c67e"     | "collar ring"
  tea            | "Tea"               | "#a9682b"     | ""
  urine          | "Urine"             | "#dcc548"     | "pee, pet accident"
  vomit          | "Vomit"             | "#b5a04b"     | "sick"
  white_wine     | "White wine"        | "#dfd28a"     | "champagne"
  mystery        | "Something unknown" | "#857a6c"     | "other, not sure, mystery"
}

pub Spill is Json

pub table parts_in(spill: Spill) -> List<Part> {
  :gravy or :curry                           => [:grease, :protein, :color]
  :red_wine or :berries or :cola or :ketchup => [:sugar, :tannin, :color]
  :coffee or :tea                            => [:tannin]
  :latte                                     => [:grease, :protein, :sugar, :tannin]
  :tomato                                    => [:grease, :tannin, :color]
  :oil                                       => [:grease]
  :blood or :grass                           => [:protein, :color]
  :lipstick or :foundation or :mustard       => [:grease, :color]
  :crayon                                    => [:wax, :grease, :color]
  :colored_candle                            => [:wax, :color]
  :white_candle                              => [:wax]
  :baby_formula or :milk                     => [:grease, :protein, :sugar]
  :barbecue                                  => [:grease, :sugar, :tannin, :color]
  :beer or :juice or :white_wine             => [:sugar, :tannin]
  :beets                                     => [:sugar, :color]
  :egg or :mayonnaise or :sweat              => [:grease, :protein]
  :felt_tip                                  => [:color]
  :ice_cream or :vomit                       => [:grease, :protein, :sugar, :color]
  :motor_oil                                 => [:grit, :grease]
  :mud                                       => [:grit, :protein]
  :ink or :nail_polish                       => [:resin, :color]
  :soy_sauce                                 => [:protein, :tannin, :color]
  :urine                                     => [:protein]
  :chocolate                                 => [:grease, :protein, :sugar, :tannin, :color]
  :mystery                                   => [:grease, :protein, :sugar, :resin, :tannin, :color]
}

// Every spill leaves something to treat, and an unknown one may hold anything that heat would set.
claim every spill: Spill { not parts_in(spill).is_empty() }

claim every part: Part {
  if part.is_set_by_heat { parts_in(:mystery).has(part) }
}

// Plain wax is the only spill that can be heated before any of it is out.
claim every spill: Spill {
  parts_in(spill).any(part => part.is_set_by_heat) == (spill != :white_candle)
}

// The parts of a stain that several spills made together, each listed once.
pub fn parts_of(spills: [Spill]) -> List<Part> {
  claim every part: Part {
    result.has(part) == any spill in spills { parts_in(spill).has(part) }
  }

  Part.all.filter(part => spills.any(spill => parts_in(spill).has(part)))
}

// A search that finds nothing offers the unknown spill, so that there's always a way to go on.
pub fn search(typed: Str) -> List<Spill> {
  found = Spill.all.filter(spill => {
    text_search.contains(spaced("{spill.label}, {spill.also}"), spaced(typed.trim()))
  })

  if found.is_empty() { [:mystery] } else { found }
}

// With a space before every word, a match has to begin where a word does.
fn spaced(words: Str) -> Text { " {words.replace("-", " ")}" }
