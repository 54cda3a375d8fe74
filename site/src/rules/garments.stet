// A garment, and what its care label says.
import json { Json }

pub table Fiber | label: Str  | noun: Str {
  cotton        | "Cotton"    | "cotton"
  linen         | "Linen"     | "linen"
  wool          | "Wool"      | "wool"
  silk          | "Silk"      | "silk"
  viscose       | "Viscose"   | "viscose"
  acetate       | "Acetate"   | "acetate"
  polyester     | "Polyester" | "polyester"
  nylon         | "Nylon"     | "nylon"
  acrylic       | "Acrylic"   | "acrylic"
  elastane      | "Elastane"  | "elastane"
  leather       | "Leather"   | "leather"
  unknown       | "Unknown"   | "an unknown fiber"
}

pub Fiber is Json

pub table Care   | label: Str {
  machine_warm   | "Machine wash warm"
  machine_cold   | "Machine wash cold"
  hand_wash      | "Hand wash"
  dry_clean      | "Dry clean"
  dry_clean_only | "Dry clean only"
  no_label       | "No label"
}

pub Care is Json

pub fn Care.is_washable(self) -> Bool { self is :machine_warm | :machine_cold | :hand_wash }

pub table Warning | label: Str {
  no_bleach       | "Do not bleach"
  no_tumble       | "Do not tumble dry"
  no_iron         | "Do not iron"
}

pub Warning is Json

pub table Shape | label: Str {
  shirt         | "Shirt"
  sweater       | "Sweater"
  jacket        | "Jacket"
  dress         | "Dress"
  trousers      | "Trousers"
  tablecloth    | "Tablecloth"
}

pub Shape is Json

pub table Shade | label: Str | paint: Literal {
  white         | "White"    | "#fdfcf9"
  cream         | "Cream"    | "#f0e3c6"
  tan           | "Tan"      | "#d5b78c"
  pink          | "Pink"     | "#efc3c8"
  red           | "Red"      | "#bf4a45"
  green         | "Green"    | "#93b08f"
  blue          | "Blue"     | "#b1cbe6"
  navy          | "Navy"     | "#3b4d78"
  gray          | "Gray"     | "#b4b5b8"
  black         | "Black"    | "#3d3c41"
}

pub Shade is Json

pub data Garment {
  shape: Shape? = none,
  shade: Shade? = none,
  fibers: List<Fiber> = [],
  care: Care = :no_label,
  warnings: List<Warning> = [],
}

pub Garment is Json {
  version = 2

  // With no fiber, a blue shirt is only how the empty form was saved.
  fn upgrade(take old: GarmentV1) -> Garment {
    is_untouched = old.fibers.is_empty() and old.shape == :shirt and old.shade == :blue
    Garment {
      shape: if is_untouched { none } else { old.shape },
      shade: if is_untouched { none } else { old.shade },
      fibers: old.fibers,
      care: old.care,
      warnings: old.warnings,
    }
  }
}

// A garment as it was saved when the form began with a blue shirt.
data GarmentV1 {
  shape: Shape = :shirt,
  shade: Shade = :blue,
  fibers: List<Fiber> = [],
  care: Care = :no_label,
  warnings: List<Warning> = [],
}

pub GarmentV1 is Json
