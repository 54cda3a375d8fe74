// Everything that can be done to a garment, and what each treatment does to a stain.
import json { Json }
import ./stains { Part }

// What a treatment puts on the cloth. A powder, a liquid and a bath all hold a cleaning product.
pub type Medium = nothing | water | powder | liquid | bath

pub table Treatment | label: Str            | medium: Medium | is_hot: Bool {
  blot              | "Scrape and blot"     | :nothing       | false
  ice               | "Ice"                 | :nothing       | false
  cornstarch        | "Cornstarch"          | :powder        | false
  cold_water        | "Cold water"          | :water         | false
  dish_soap         | "Dish soap"           | :liquid        | false
  enzyme            | "Enzyme detergent"    | :liquid        | false
  glycerin          | "Glycerin"            | :liquid        | false
  vinegar           | "White vinegar"       | :liquid        | false
  alcohol           | "Rubbing alcohol"     | :liquid        | false
  ammonia           | "Ammonia"             | :liquid        | false
  acetone           | "Acetone"             | :liquid        | false
  peroxide          | "Hydrogen peroxide"   | :liquid        | false
  oxygen_bleach     | "Oxygen bleach"       | :bath          | false
  iron              | "Warm iron"           | :nothing       | true
  rinse             | "Rinse"               | :water         | false
  air_dry           | "Air drying"          | :nothing       | false
  hair_dryer        | "Hair dryer"          | :nothing       | true
  hand_wash         | "Hand wash"           | :bath          | false
  cold_wash         | "Cold machine wash"   | :bath          | false
  warm_wash         | "Warm machine wash"   | :bath          | true
  tumble_dry        | "Tumble dryer"        | :nothing       | true
  hot_water         | "Hot water"           | :water         | true
  salt              | "Salt"                | :powder        | false
  baking_soda       | "Baking soda"         | :powder        | false
  bar_soap          | "Bar soap"            | :liquid        | false
  chlorine_bleach   | "Chlorine bleach"     | :liquid        | false
  other_product     | "Other stain remover" | :liquid        | false
}

pub Treatment is Json

// The treatments that the page uses against a stain, in the order in which it prefers them.
pub const remedies: List<Treatment> = [
  :ice, :iron, :cornstarch, :cold_water, :dish_soap, :enzyme, :glycerin, :vinegar, :alcohol,
  :ammonia, :acetone, :peroxide, :oxygen_bleach,
]

// What someone may not have at hand.
pub const supplies: List<Treatment> =
  remedies.filter(remedy => remedy != :cold_water) + [:hair_dryer]

// All that can be proposed as a step.
pub const steps: List<Treatment> = remedies + [:blot, :rinse, :air_dry, :hair_dryer]

pub fn Treatment.noun(self) -> Text { @label.lower_ascii() }

pub fn Treatment.is_product(self) -> Bool { @medium is :powder | :liquid | :bath }

pub fn Treatment.is_wet(self) -> Bool { @medium is :water | :liquid | :bath }

pub fn Treatment.is_rinse(self) -> Bool { self is :rinse | :cold_water }

// The two ways to do a dry check, whose answers count just the same.
pub fn Treatment.is_drying(self) -> Bool { self is :air_dry | :hair_dryer }

pub fn Treatment.is_gentle(self) -> Bool { self is :cold_water | :dish_soap | :enzyme | :glycerin }

pub fn Treatment.is_wash(self) -> Bool { self is :hand_wash | :cold_wash | :warm_wash }

pub fn Treatment.needs_dry_cloth(self) -> Bool { self is :cornstarch | :iron }

pub fn Treatment.reacts_with_chlorine(self) -> Bool {
  self is :vinegar | :alcohol | :ammonia | :acetone | :peroxide | :oxygen_bleach
}

// The rules lean on these columns, so each is said a second time here, by name. The exceptions are
// what's named, so a new treatment counts as a wet product until it's listed.
claim every treatment: Treatment {
  adds_nothing = treatment is :blot | :ice | :iron | :air_dry | :hair_dryer | :tumble_dry
  is_plain_water = treatment is :cold_water | :rinse | :hot_water
  is_powder = treatment is :cornstarch | :salt | :baking_soda
  treatment.is_product() == not (adds_nothing or is_plain_water)
    and treatment.is_wet() == not (adds_nothing or is_powder)
}

claim every treatment: Treatment {
  treatment.is_hot == (treatment is :iron | :hair_dryer | :warm_wash | :tumble_dry | :hot_water)
}

pub table lifts(treatment: Treatment, part: Part) -> Bool {
  :ice or :iron | :wax                                   => true
  :cornstarch   | :grease                                => true
  :cold_water   | :grit or :protein or :sugar or :tannin => true
  :dish_soap    | :wax or :grit or :grease or :protein or :sugar or :tannin or :color => true
  :enzyme       | :grit or :grease or :protein or :sugar => true
  :glycerin or :vinegar or :peroxide or :oxygen_bleach | :tannin or :color => true
  :alcohol      | :grease or :resin or :color            => true
  :ammonia      | :protein                               => true
  :acetone      | :resin                                 => true
  _             | _                                      => false
}

// Whether a treatment would fix a part in place. Acids and solvents curdle protein, and alkalis
// turn tannin brown for good.
pub table sets(treatment: Treatment, part: Part) -> Bool {
  :vinegar or :alcohol or :acetone | :protein              => true
  :ammonia or :bar_soap or :baking_soda or :salt | :tannin => true
  _                                | _                     => treatment.is_hot and part.is_set_by_heat
}

// The same again from each part's side, since the rule against setting a part leans on it.
claim every treatment: Treatment {
  every part: Part {
    sets(treatment, part) == match part {
      :wax | :grit => false
      :protein => treatment.is_hot or treatment is :vinegar | :alcohol | :acetone
      :tannin => treatment.is_hot or treatment is :ammonia | :bar_soap | :baking_soda | :salt
      else => treatment.is_hot
    }
  }
}

// A gentle remedy can't do harm to a part that nobody can make out, and needs no drying first.
claim every treatment: Treatment {
  if treatment.is_gentle() {
    not treatment.needs_dry_cloth() and every part: Part { not sets(treatment, part) }
  }
}

// Every part has a remedy, and no treatment sets the very thing that it's meant to lift.
claim every part: Part {
  any remedy in remedies { lifts(remedy, part) }
}

claim every treatment: Treatment {
  every part: Part { not (lifts(treatment, part) and sets(treatment, part)) }
}
