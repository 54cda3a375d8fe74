// The rules are about the treatment that's chosen, but a person follows its words. The claims about
// those use this file, which goes by lists of words and doesn't understand English.
import ../rules/treatments { Treatment }

// Words for a product or for heat, each beside the treatments that may use it.
table own_words(treatment: Treatment) -> List<Str> {
  :blot or :ice or :cold_water or :rinse or :air_dry => []
  :cornstarch      => ["starch"]
  :dish_soap       => ["dish", "soap"]
  :enzyme          => ["enzyme", "detergent"]
  :glycerin        => ["glycerin"]
  :vinegar         => ["vinegar"]
  :alcohol         => ["alcohol"]
  :ammonia         => ["ammonia"]
  :acetone         => ["acetone"]
  :peroxide        => ["peroxide", "bleach"]
  :oxygen_bleach   => ["oxygen", "bleach"]
  :chlorine_bleach => ["chlorine", "bleach"]
  :salt            => ["salt"]
  :baking_soda     => ["soda"]
  :bar_soap        => ["bar soap", "soap"]
  :other_product   => ["remover", "spray", "shampoo", "softener", "solvent", "spirit", "lemon", "borax", "talc"]
  :hand_wash       => ["detergent"]
  :cold_wash       => ["detergent", "machine"]
  :warm_wash       => ["detergent", "machine", "warm"]
  :iron            => ["iron", "warm", "heat"]
  :tumble_dry      => ["tumble", "dryer"]
  :hair_dryer      => ["hair", "dryer", "blow", "heat"]
  :hot_water       => ["hot", "boil", "kettle", "steam", "tepid"]
}

const other_heat: List<Str> = ["sun", "radiator", "flame", "oven", "microwave", "°", "degrees"]

const watched_words: List<Str> = Treatment.all.flat_map(own_words) + other_heat

const wet_words: List<Str> = ["water", "wet", "damp", "soak", "sponge", "rinse", "wash"]

// These use such a word without advising it.
const harmless_phrases: List<Str> = [
  "away from the sun and from radiators",
  "keep it away from flames",
  "with the steam off",
  "no hotter than the label says",
  "don’t tumble dry it",
  "don’t iron it",
  "that has no enzymes or bleach",
  "never let ammonia meet chlorine bleach",
  "there’s chlorine bleach in the cloth",
  "the laundry detergent out of",
  "what’s still wet",
  "if it’s damp",
]

// Whether a line brings in no product, heat or water that the treatment doesn't have itself.
pub fn keeps_to(treatment: Treatment, line: Str) -> Bool {
  var rest = line.lower_ascii()
  for phrase in harmless_phrases { rest = rest.replace(phrase, " ") }

  watched_words.all(word => own_words(treatment).has(word) or not rest.contains(word))
    and (treatment.is_wet() or not wet_words.any(word => rest.contains(word)))
}

test keeps_to {
  :dish_soap, "Stir dish soap into cold water."       => true
  :dish_soap, "Stir dish soap into lukewarm water."   => false
  :dish_soap, "Vinegar helps too."                    => false
  :cornstarch, "Sponge off the rest."                 => false
  :ammonia, "Never let ammonia meet chlorine bleach." => true
  :ammonia, "Let ammonia meet chlorine bleach."       => false
  :air_dry, "Lay it in the sun."                      => false
  :hand_wash, "Machine wash cold."                    => false
  :warm_wash, "Machine wash hot."                     => false
}
