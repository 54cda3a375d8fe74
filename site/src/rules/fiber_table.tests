import ./treatments { remedies }

fn banned_on(fiber: Fiber) -> List<Treatment> {
  remedies.filter(remedy => ban(remedy, fiber) is not none)
}

test "each fiber is spared the remedies that harm it" {
  for fiber in [Fiber.cotton, :linen, :polyester] { expect banned_on(fiber).is_empty() }
  expect banned_on(:wool) == [:enzyme, :alcohol, :ammonia, :acetone, :oxygen_bleach]
  expect banned_on(:silk) == [:enzyme, :alcohol, :ammonia, :acetone, :peroxide, :oxygen_bleach]
  expect banned_on(:viscose) == [:vinegar, :alcohol, :acetone, :oxygen_bleach]
  expect banned_on(:acetate) == [:iron, :vinegar, :alcohol, :ammonia, :acetone, :oxygen_bleach]
  expect banned_on(:nylon) == [:iron, :peroxide]
  expect banned_on(:acrylic) == [:iron, :alcohol, :acetone]
  expect banned_on(:elastane) == [:iron, :ammonia, :acetone]
  expect banned_on(:leather) == remedies.filter(remedy => remedy != :cornstarch)
}

test "each fiber is spared the washing and drying that harm it" {
  washing: List<Treatment> = [:rinse, :hand_wash, :cold_wash, :warm_wash, :tumble_dry]
  for fiber in Fiber.all {
    harmful: List<Treatment> = match fiber {
      :cotton | :linen | :polyester | :nylon => []
      :acrylic | :elastane => [:tumble_dry]
      :viscose => [:warm_wash, :tumble_dry]
      :wool | :silk | :acetate | :unknown => [:cold_wash, :warm_wash, :tumble_dry]
      :leather => washing
    }

    expect washing.filter(treatment => ban(treatment, fiber) is not none) == harmful
  }
}

test "only cotton, linen and polyester can take the hair dryer" {
  expect Fiber.all.filter(fiber => ban(:hair_dryer, fiber) is none) == [:cotton, :linen, :polyester]
}

test "a blend goes by its most delicate fiber" {
  expect first_ban(:acetone, [:cotton, :polyester]) is none
  expect first_ban(:acetone, [:cotton, :polyester, :acetate]) == "dissolves acetate"
}
