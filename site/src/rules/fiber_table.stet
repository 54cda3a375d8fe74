// The page's table of what each fiber can't take. The advice obeys it, and the page draws it.
import ./garments { Fiber }
import ./treatments { Treatment }

// Returns the harm that a treatment would do to a fiber, or none if the table allows it.
pub table ban(treatment: Treatment, fiber: Fiber) -> Str? {
  :blot or :cornstarch or :air_dry        | _                                => none
  _                                       | :leather                         => "marks and stiffens leather"
  :enzyme                                 | :wool or :silk                   => "digests wool and silk, which are protein too"
  :vinegar                                | :viscose or :acetate             => "weakens viscose and acetate"
  :alcohol                                | :wool or :silk                   => "strips the dye from wool and silk"
  :alcohol                                | :viscose or :acetate or :acrylic => "dulls viscose, acetate and acrylic"
  :ammonia                                | :wool or :silk                   => "yellows and weakens wool and silk"
  :ammonia                                | :acetate or :elastane            => "breaks down acetate and elastane"
  :acetone                                | :acetate                         => "dissolves acetate"
  :acetone                                | :acrylic or :elastane            => "softens acrylic and elastane"
  :acetone                                | :wool or :silk or :viscose       => "strips the finish from wool, silk and viscose"
  :peroxide                               | :silk or :nylon                  => "yellows silk and nylon"
  :oxygen_bleach                          | :wool or :silk                   => "eats into wool and silk"
  :oxygen_bleach                          | :viscose or :acetate             => "weakens viscose and acetate as they soak"
  :iron or :hair_dryer                    | :acetate or :nylon or :acrylic or :elastane => "can melt acetate, nylon, acrylic and elastane"
  :hair_dryer                             | :wool or :silk or :viscose       => "can shrink or roughen wool, silk and viscose"
  :cold_wash or :warm_wash or :tumble_dry | :wool                            => "shrinks and felts wool"
  :cold_wash or :warm_wash or :tumble_dry | :silk or :acetate                => "chafes and creases silk and acetate"
  :warm_wash or :tumble_dry               | :viscose                         => "shrinks viscose"
  :tumble_dry                             | :acrylic or :elastane            => "pulls acrylic and elastane out of shape"
  :ice or :cold_water or :rinse or :dish_soap or :glycerin or :hand_wash | _ => none
  _                                       | :unknown                         => "harms some fibers, and an unknown one may be among them"
  _                                       | _                                => none
}

// An unknown fiber is spared whatever would harm any cloth.
claim every treatment: Treatment {
  every fiber: Fiber {
    if fiber != :leather and ban(treatment, fiber) is not none {
      ban(treatment, :unknown) is not none
    }
  }
}

// The hair dryer is forbidden for just the fibers that are spared the iron or the tumble dryer.
claim every fiber: Fiber {
  (ban(:hair_dryer, fiber) is none)
    == (ban(:iron, fiber) is none and ban(:tumble_dry, fiber) is none)
}

// A fiber that may be wetted may also be rinsed.
claim every treatment: Treatment {
  every fiber: Fiber {
    if treatment.is_wet() and ban(treatment, fiber) is none { ban(:rinse, fiber) is none }
  }
}

// One fiber is enough to rule a treatment out, however little of it the blend has.
pub fn first_ban(treatment: Treatment, fibers: [Fiber]) -> Text? {
  claim (result is none) == every fiber in fibers { ban(treatment, fiber) is none }

  for fiber in fibers {
    if ban(treatment, fiber) is some(harm) { return harm }
  }

  none
}
