test "a pattern's safety factor prints as >10 just when it's above 10" {
  (driving, text) =
    each((1.0001, "9.99"), (1.0, "10.00"), (1.0 - 1e-15, "10.00"), (0.9999, ">10"), (0.0, ">10"))
  half = balance.Reaction { normal: 5.0, friction: 5.0 }
  expect capped_safety_text(Balance { sliding: :on_both, first: half, second: half, driving })
    == text
}
