import ./samples { ids, marrow }

test "deductions build on each other" {
  expect marrow().facts_from(ids("lullaby empty-bed silent-bells"))
    == ids("lullaby empty-bed silent-bells taken-at-nine vicar-was-out")
}

test "either way to a deduction will do, but only if it's complete" {
  shared = "lullaby empty-bed unbroken-lock spare-key card-game"
  expect marrow().is_solved_by(ids("{shared} {each("silent-bells", "wheel-track")}"))
  expect not marrow().is_solved_by(ids("{shared} large-pot"))
  expect not marrow().is_solved_by(ids(""))
}

test "a red herring isn't useful, and nor is half of a way" {
  needed = "lullaby empty-bed unbroken-lock spare-key card-game wheel-track"
  expect marrow().useful_clues(ids("{needed} large-pot")) == ids(needed)
  expect marrow().useful_clues(ids("lullaby empty-bed")).is_empty()
}

fn mistakes_after(change: fn(edit Mystery)) -> List<Text> {
  var mystery = marrow()
  change(edit mystery)
  mystery.mistakes()
}

test "each of an author's mistakes is named" {
  expect marrow().mistakes().is_empty()
  expect mistakes_after(m => m.roles.push(m.roles[0])) == ["two roles have the id lady"]
  expect mistakes_after(m => m.culprit = "cook")
    == ["the culprit, cook, has to be an essential role"]
  expect mistakes_after(m => m.clues.push(m.clues[0])) == ["two clues have the id lullaby"]
  expect mistakes_after(m => m.clues[0].known_by = []) == ["no role could know the clue lullaby"]
  expect mistakes_after(m => m.clues[0].known_by = ["cat"])
    == ["lullaby is known by cat, which isn't a role"]
  expect mistakes_after(m => m.deductions[0].from = [[]])
    == ["taken-at-nine has to follow from something"]
  expect mistakes_after(m => m.deductions[0].from = [["vicar-did-it"]])
    == ["taken-at-nine needs vicar-did-it, which isn't a clue or an earlier deduction"]
  expect mistakes_after(m => m.clues[3].id = "judges-key") == ["the id judges-key is used twice"]
  expect mistakes_after(m => m.solution = "lullaby") == ["the solution, lullaby, isn't a deduction"]
}
