import ./samples { marrow }

test "it says which absences the mystery survives, and explains the others" {
  rehearsal = rehearse(marrow())
  expect rehearsal.works_with_full_cast
  expect rehearsal.report == """
    The Vanishing of the Golden Marrow
    With every role: solvable
    Without Mrs. Crumble: solvable
    Without Bertie Pomfret: solvable
    Without Constable Dibble: solvable
    With only the essential roles: not solvable
      - Can't deduce judges-key ("The thief used the judge's key.") without card-game.
      - Can't deduce vicar-did-it ("Reverend Plum took the marrow.") without judges-key.
      - Nobody is playing Mrs. Crumble or Bertie Pomfret, who could know the clue card-game.

    """
}

test "a mystery that one character would solve alone doesn't work" {
  var mystery = marrow()
  for edit clue in mystery.clues { clue.known_by = ["lady"] }
  rehearsal = rehearse(mystery)
  expect not rehearsal.works_with_full_cast
  expect rehearsal.report.contains("without silent-bells, or else wheel-track.")
  expect rehearsal.report.contains("silent-bells is held back, as it would let Lady Pomfret solve")
}
