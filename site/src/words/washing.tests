test "a hand wash is cold" {
  expect washing_directions(Laundry { wash: :hand_wash, may_tumble_dry: false, may_iron: true })
    == [
      "Hand wash in cold water, with a mild detergent that has no enzymes or bleach. Rinse well.",
      "Lay it flat to dry in the air. Don’t tumble dry it.",
      "If it needs ironing, use a low setting.",
    ]
}
