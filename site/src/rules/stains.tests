test "gravy is grease, protein and color all at once" {
  expect parts_of([:gravy]) == [:grease, :protein, :color]
}

// The table read from each part's side. A part that a spill lost would never be asked about, and so
// wouldn't keep heat away.
fn spills_with(part: Part) -> List<Spill> {
  match part {
    :wax => [:colored_candle, :white_candle, :crayon]
    :grit => [:motor_oil, :mud]
    :grease => [
      :gravy, :latte, :tomato, :oil, :chocolate, :lipstick, :baby_formula, :barbecue, :crayon,
      :curry, :egg, :foundation, :ice_cream, :mayonnaise, :milk, :motor_oil, :mustard, :sweat,
      :vomit, :mystery,
    ]
    :protein => [
      :gravy, :latte, :blood, :grass, :chocolate, :baby_formula, :curry, :egg, :ice_cream,
      :mayonnaise, :milk, :mud, :soy_sauce, :sweat, :urine, :vomit, :mystery,
    ]
    :sugar => [
      :red_wine, :latte, :chocolate, :baby_formula, :barbecue, :beer, :beets, :berries, :cola,
      :juice, :ice_cream, :ketchup, :milk, :vomit, :white_wine, :mystery,
    ]
    :resin => [:ink, :nail_polish, :mystery]
    :tannin => [
      :red_wine, :coffee, :latte, :tomato, :chocolate, :barbecue, :beer, :berries, :cola, :juice,
      :ketchup, :soy_sauce, :tea, :white_wine, :mystery,
    ]
    :color => [
      :gravy, :red_wine, :tomato, :blood, :grass, :ink, :chocolate, :lipstick, :colored_candle,
      :barbecue, :beets, :berries, :cola, :crayon, :curry, :felt_tip, :foundation, :ice_cream,
      :ketchup, :mustard, :nail_polish, :soy_sauce, :vomit, :mystery,
    ]
  }
}

test "each part is in the spills that are known to leave it" {
  for part in Part.all {
    expect Spill.all.filter(spill => parts_in(spill).has(part)) == spills_with(part)
  }
}

test "mixed spills share their parts" {
  expect parts_of([:red_wine, :gravy]) == [:grease, :protein, :sugar, :tannin, :color]
  expect parts_of([:tea, :coffee, :tea]) == [:tannin]
  expect parts_of([]).is_empty()
}

test "a search goes by other names too, and never comes back empty" {
  expect search(" WINE ") == [:red_wine, :white_wine]
  expect search("butter") == [:oil]
  expect search("plutonium") == [:mystery]
}

test "a search matches only from the start of a word" {
  expect search("tar") == [:mystery]
  expect search("must") == [:mustard]
  expect search("wine") == [:red_wine, :white_wine]
  expect search("red wi") == [:red_wine]
  expect search("") == Spill.all
}

fn words_for(spill: Spill) -> List<Text> {
  names = "{spill.label} {spill.also}".lower_ascii().replace(",", "").replace("-", " ")
  names.words().list().map(word => Text(word))
}

test "any piece of any name finds just the spills with a word that begins with it" {
  for word in Spill.all.flat_map(words_for) {
    for at in 0..word.size {
      for piece in [word[..at + 1], word[at..]] {
        begun = Spill.all.filter(spill => words_for(spill).any(own => own.starts_with(piece)))
        expect search(piece) == if begun.is_empty() { [:mystery] } else { begun }
      }
    }
  }
}
