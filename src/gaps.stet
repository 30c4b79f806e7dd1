// Explains why a case can't be solved.
import ./deal { Deal, Seat }
import ./mystery { Clue, Mystery }
import ./wording

// Returns a line for each deduction that stands between `clues` and the solution, earliest first,
// and then one for each clue that they lack. `dealt` is the best deal for these seats.
pub fn explain(mystery: Mystery, seats: [Seat], dealt: Deal, clues: Set<Text>) -> List<Text> {
  facts = mystery.facts_from(clues)
  var wanted = Set.of([mystery.solution]).difference(facts), lines = List<Text>()
  for deduction in reverse mystery.deductions {
    if not wanted.has(deduction.id) { continue }
    lacking = deduction.from.map(way => way.filter(premise => not facts.has(premise)))
    for way in lacking { wanted.extend(way) }
    needs = lacking.map(way => wording.list(way, "and")).join(", or else ")
    lines.push("Can't deduce {deduction.id} (\"{deduction.text}\") without {needs}.")
  }

  lines.reverse()
  for clue in mystery.clues {
    if wanted.has(clue.id) { lines.push(why_missing(mystery, seats, dealt, clue)) }
  }

  lines
}

fn why_missing(mystery: Mystery, seats: [Seat], dealt: Deal, clue: Clue) -> Text {
  if dealt.get(clue.id) is some(guest) { return "The clue {clue.id} hasn't reached {guest}." }

  guests = deal.plausible_seats(clue, seats).map(at => seats[at].guest)
  if guests.is_empty() {
    roles = wording.list(clue.known_by.map(role => mystery.role(role).name), "or")
    "Nobody is playing {roles}, who could know the clue {clue.id}."
  } else {
    "The clue {clue.id} is held back, as it would let {wording.list(guests, "or")} solve it alone."
  }
}
