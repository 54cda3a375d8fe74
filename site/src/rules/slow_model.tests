// A plain account of the owner's rules about answers, which is kept up as things happen and never
// reads the log. It's for white cotton that takes a warm wash, where no patch changes.
import ./endings { Ending, ending }
import ./history { History, Trace }
import ./planner { next_step }
import ./questions { Answers, targets }
import ./samples { spilled }
import ./stains { Part, Spill, parts_of }
import ./treatments { Treatment, lifts, remedies, sets, supplies }

const gentle: List<Treatment> = [:cold_water, :dish_soap, :enzyme, :glycerin]

data Word { trace: Trace, is_dry: Bool }

data Account {
  parts: List<Part>,
  at_hand: List<Treatment>,
  last_words: Map<Part, Word> = Map(),
  goes: List<Treatment> = [],
  covered_since_check: List<(Treatment, Part)> = [],
  retired: List<(Treatment, Part)> = [],
  has_hair_dryer: Bool,
  is_damp: Bool = false,
  is_check_owed: Bool = false,
}

fn Account.word(self, part: Part) -> Word {
  @last_words.get(part) else Word { trace: :same, is_dry: false }
}

fn Account.may_remain(self) -> List<Part> {
  @parts.filter(part => @word(part) != Word { trace: :gone, is_dry: true })
}

fn Account.in_sight(self) -> List<Part> { @parts.filter(part => @word(part).trace != :gone) }

fn Account.could_help(self, remedy: Treatment, part: Part) -> Bool {
  goes = @goes.count(used => used == remedy)
  is_allowed = @word(part).trace != :unsure or (gentle.has(remedy) and goes == 0)
  lifts(remedy, part) and is_allowed and goes < 3 and not @retired.has((remedy, part))
}

fn Account.awaited_by(self, remedy: Treatment) -> List<Part> {
  (if remedy == :iron { @may_remain() } else { @in_sight() }).filter(part => sets(remedy, part))
}

fn Account.next_remedy(self) -> Treatment? {
  for part in @in_sight() {
    for remedy in @at_hand {
      is_too_damp = @is_damp and remedy is :cornstarch | :iron
      if @could_help(remedy, part) and @awaited_by(remedy).is_empty() and not is_too_damp {
        return remedy
      }
    }
  }

  none
}

fn Account.way_to_dry(self) -> Treatment {
  can_take_heat = @may_remain().all(part => part is :wax | :grit)
  if @has_hair_dryer and @is_damp and can_take_heat { :hair_dryer } else { :air_dry }
}

fn Account.hear(edit self, step: Treatment, said: [(Part, Trace)]) {
  is_dry = step is :air_dry | :hair_dryer
  for (part, trace) in said {
    @last_words[part] = Word { trace, is_dry }
    if not is_dry { @covered_since_check.push((step, part)) }
    if trace != :same { continue }
    if is_dry {
      @retired += @covered_since_check.filter(pair => pair.1 == part)
    } else {
      @retired.push((step, part))
    }
  }

  if is_dry { @covered_since_check = [] } else { @goes.push(step) }
  @is_damp = step.is_wet() or (@is_damp and not is_dry)
}

fn Account.named(self, spot: Trace) -> List<Part> {
  if spot is :gone | :unsure { return [] }
  var after = copy self
  after.hear(:air_dry, @may_remain().map(part => (part, spot)))
  helpful = @at_hand.filter(remedy => after.in_sight().any(part => after.could_help(remedy, part)))
  @parts.filter(part => helpful.any(remedy => after.awaited_by(remedy).has(part)))
}

fn Account.ending(self) -> Ending {
  left = @may_remain()
  if left.is_empty() { return :wash }
  if left.all(part => @word(part) == Word { trace: :unsure, is_dry: true }) {
    :may_be_out
  } else {
    :cleaner(:nothing_left)
  }
}

// Both kinds of answer are always filled in, so that one which isn't showing could do harm.
data Look { is_by_part: Bool, spot: Trace, traces: List<Trace> }

test "the remedies, the parts that are named and the ending are those of a plain account" (
  spill: Spill,
  other_spill: Spill?,
  missing: List<Treatment>,
  first_look: Look,
  later_looks: List<Look>,
) {
  var history = spilled(spill)
  if other_spill is some(other) { history.intake.spills.push(other) }
  history.intake.supplies = supplies.filter(supply => not missing.has(supply))
  var account = Account {
    parts: parts_of(history.intake.spills),
    at_hand: remedies.filter(remedy => remedy == :cold_water or not missing.has(remedy)),
    has_hair_dryer: not missing.has(:hair_dryer),
  }

  looks = [first_look] + later_looks
  while next_step(history) is some(step) {
    look = looks[history.log.size % looks.size]
    traces = Map.of(Part.all, part => (part, look.traces.get(Int(part)) else Trace.fainter))
    answers = Answers {
      has_patch_changed: false,
      is_rinsed_clear: true,
      wants_parts: look.is_by_part,
      spot: look.spot,
      traces,
      other_mark: :no,
    }

    if step is not :blot | :rinse {
      expect (account.next_remedy() else account.way_to_dry()) == step
      expect gentle.has(step)
        or targets(history, step).all(part => account.word(part).trace != :unsure)
    }

    is_check = step is :air_dry | :hair_dryer
    named = if is_check and not look.is_by_part { account.named(look.spot) } else { [] }
    expect answers.named_parts(history, step) == named
    asked = match step {
      :blot | :rinse => []
      :air_dry | :hair_dryer => account.may_remain()
      else => account.in_sight()
    }

    account.hear(step, asked.map(part => {
      (
        part,
        if look.is_by_part or named.has(part) {
          traces.get(part) else panic("every part has one")
        } else {
          look.spot
        },
      )
    }))

    account.is_check_owed =
      not is_check and (account.is_check_owed or (remedies.has(step) and not look.is_by_part))
    history.log.push(answers.entry(history, step) else panic("every question was answered"))
    expect history.may_remain() == account.may_remain()
  }

  expect account.next_remedy() is none and not account.is_check_owed and not account.is_damp
  expect ending(history) == account.ending()
}
