import ./helpers { box, sample }

test "a hint speaks of ringed clues only if there are some" {
  outline = box(0, 0, 1, 1)
  expect hint(sample(), :forced(0, outline, []))
    == "Only one outline suits Olga. The faces alone will show it."
  expect hint(sample(), :forced(1, outline, [:number(0)]))
    .ends_with("her count and the ringed clue.")
}
