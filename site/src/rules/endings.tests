import ./garments { Care, Fiber }
import ./planner { next_step }
import ./samples { did, failed_patch, spilled }

fn cleaned(take fibers: List<Fiber>, care: Care) -> History {
  History { ..spilled(:tea, fibers, care: care), log: [did(:air_dry, [(:tannin, :gone)])] }
}

fn directions(history: History) -> (Treatment, Bool, Bool)? {
  laundry(history).map(plan => (plan.wash, plan.may_tumble_dry, plan.may_iron))
}

test "a clean garment is washed as its label and its fibers both allow" {
  expect directions(cleaned([:cotton], :machine_warm)) == some((:warm_wash, true, true))
  expect directions(cleaned([:cotton], :machine_cold)) == some((:cold_wash, true, true))
  expect directions(cleaned([:cotton, :elastane], :machine_warm))
    == some((:warm_wash, false, false))
  expect directions(cleaned([:cotton, :wool], :machine_warm)) == some((:hand_wash, false, true))
  expect directions(cleaned([:cotton], :no_label)) == some((:hand_wash, false, false))
  expect ending(cleaned([:cotton], :hand_wash)) == :wash
}

test "a clean garment that can't be washed goes to the cleaner" {
  expect ending(cleaned([:cotton], :dry_clean)) == :cleaner(:not_washable)
  expect ending(cleaned([:wool], :no_label)) == :cleaner(:not_washable)
}

test "while any of the stain may remain, the wash is cold and nothing hot follows" {
  history = History { ..spilled(each(:tea, :white_candle)), is_stopped: true }
  expect ending(history) == :cleaner(:stopped)
  expect directions(history) == some((:cold_wash, false, false))
}

test "doubt on dry cloth may be out, unless the work was cut short or something else is left" {
  doubted = History {
    ..spilled(:beer),
    log: [did(:air_dry, [(:sugar, :gone), (:tannin, :unsure)])],
  }

  expect ending(doubted) == :may_be_out
  expect directions(doubted) == some((:cold_wash, false, false))
  expect ending(History { ..doubted, is_stopped: true }) == :cleaner(:stopped)
  expect ending(History { ..doubted, log: [failed_patch(:ice), failed_patch(:iron)] + doubted.log })
    == :cleaner(:too_fragile)
  for later in [did(:ice, [(:tannin, :unsure)]), did(:air_dry, [(:sugar, :fainter)])] {
    expect ending(History { ..doubted, log: doubted.log + [later] }) == :cleaner(:nothing_left)
  }
}

test "cloth that failed two patch tests isn't washed at home" {
  history = History {
    ..spilled(:tea),
    log: [failed_patch(:dish_soap), did(:rinse), failed_patch(:glycerin), did(:rinse)],
  }

  expect ending(history) == :cleaner(:too_fragile)
  expect laundry(history) is none
}

test "only safe and useful supplies are worth fetching, and each is then used" {
  var history = History { ..spilled(:felt_tip, [:silk]), log: [did(:blot)] }
  history.intake.supplies = []
  expect worth_fetching(history) == [:dish_soap, :glycerin, :vinegar]
  for supply in worth_fetching(history) {
    history.intake.supplies = [supply]
    expect next_step(history) == supply
  }
}
