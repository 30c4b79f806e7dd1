// The mystery as its author wrote it, and what can be deduced from a set of its clues.
import json { Json }

pub type Words = Text where not it.is_blank(), "can't be blank"
pub type Stage = Int where it >= 1, "must be at least 1"

// `description` goes in an invitation, and `secret` only in a packet.
pub data Role { id: Text, name: Words, essential: Bool = false, description: Words, secret: Words }

// `known_by` lists the roles that could plausibly know the clue, with the first choice first.
pub data Clue { id: Text, stage: Stage, text: Words, known_by: List<Text> }

// Each list in `from` is one way to make the deduction, from clues and earlier deductions.
pub data Deduction { id: Text, text: Words, from: List<List<Text>> }

pub data Mystery {
  title: Words,
  premise: Words,
  culprit: Text,   // a role's id
  solution: Text,  // a deduction's id
  roles: List<Role>,
  clues: List<Clue>,
  deductions: List<Deduction>,
}

pub Mystery is Json

pub fn Mystery.role(self, id: Str) -> read Role {
  @roles.first_where(role => role.id == id) else panic("a role's id was checked when it was read")
}

pub fn Mystery.clue(self, id: Str) -> read Clue {
  @clues.first_where(clue => clue.id == id) else panic("a clue that was dealt is in the mystery")
}

// Whether a fact is one of the clues, or can be deduced from them.
pub spec fn follows(deductions: [Deduction], clues: Set<Text>, fact: Text) -> Bool {
  last = deductions.last() else return clues.has(fact)
  earlier = deductions[..deductions.size - 1]
  follows(earlier, clues, fact)
    or (last.id == fact and any way in last.from {
      every premise in way { follows(earlier, clues, premise) }
    })
}

// Returns the clues, and every deduction that they lead to.
pub fn Mystery.facts_from(self, clues: Set<Text>) -> Set<Text> {
  claim every fact: Text { result.has(fact) == follows(@deductions, clues, fact) }

  var facts = copy clues
  for at, deduction in @deductions {
    invariant every fact: Text { facts.has(fact) == follows(@deductions[..at], clues, fact) }

    if deduction.from.any(way => way.all(premise => facts.has(premise))) { facts.add(deduction.id) }
  }

  facts
}

pub fn Mystery.is_solved_by(self, clues: Set<Text>) -> Bool {
  claim result == follows(@deductions, clues, @solution)

  @facts_from(clues).has(@solution)
}

// Returns those of the clues that are part of some complete way to the solution.
pub fn Mystery.useful_clues(self, clues: Set<Text>) -> Set<Text> {
  facts = @facts_from(clues)
  var useful = Set.of([@solution])
  for deduction in reverse @deductions {
    if not useful.has(deduction.id) { continue }
    for way in deduction.from {
      if way.all(premise => facts.has(premise)) { useful.extend(way) }
    }
  }

  useful.intersection(clues)
}

// Returns a sentence for each thing that the author has to mend before the mystery can be played.
pub fn Mystery.mistakes(self) -> List<Text> {
  var mistakes = List<Text>(), roles = Set<Text>(), facts = Set<Text>()
  for role in @roles {
    if not roles.add(role.id) { mistakes.push("two roles have the id {role.id}") }
  }

  if not @roles.any(role => role.id == @culprit and role.essential) {
    mistakes.push("the culprit, {@culprit}, has to be an essential role")
  }

  for clue in @clues {
    if not facts.add(clue.id) { mistakes.push("two clues have the id {clue.id}") }
    if clue.known_by.is_empty() { mistakes.push("no role could know the clue {clue.id}") }
    for role in clue.known_by {
      if not roles.has(role) {
        mistakes.push("{clue.id} is known by {role}, which isn't a role")
      }
    }
  }

  for deduction in @deductions {
    if deduction.from.is_empty() or deduction.from.any(way => way.is_empty()) {
      mistakes.push("{deduction.id} has to follow from something")
    }

    for premise in deduction.from.flat_map(way => way) {
      if not facts.has(premise) {
        mistakes.push("{deduction.id} needs {premise}, which isn't a clue or an earlier deduction")
      }
    }

    if not facts.add(deduction.id) { mistakes.push("the id {deduction.id} is used twice") }
  }

  if not @deductions.any(deduction => deduction.id == @solution) {
    mistakes.push("the solution, {@solution}, isn't a deduction")
  }

  mistakes
}
