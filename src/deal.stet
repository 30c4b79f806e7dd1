// Decides who gets each clue that isn't at the table yet. A deal is fair if no innocent guest could
// solve the case alone with it.
import ./mystery { Clue, Mystery }

// A guest who has a role, and every clue that they have ever been sent.
pub data Seat { guest: Text, role: Text, known: Set<Text> = Set() }

// Maps a clue to the guest who gets it. A clue that nobody can be given is left out.
pub type Deal = Map<Text, Text>

// A clue to be dealt, and the seats that may still get it, with the first choice first.
data Card { clue: Text, seats: List<Size> }

// Returns a fair deal of the clues that aren't in `held`, which the players have already. If any
// fair deal leads to the solution, this one does.
pub fn deal(mystery: Mystery, seats: [Seat], held: Set<Text>) -> Deal {
  cards = mystery.clues
    .filter(clue => not held.has(clue.id))
    .map(clue => Card { clue: clue.id, seats: plausible_seats(clue, seats) })
  proposal = search(mystery, seats, held, cards, Set()) else []

  // The proposal's first choices go first. Any other clue is then dealt if it safely can be.
  var hands = seats.map(seat => seat.known), dealt = Deal()
  for card in proposal + cards {
    if dealt.has(card.clue) { continue }
    at = card.seats.first_where(at => {
      not gives_it_away(mystery, seats[at], hands[at].union(Set.of([card.clue])))
    }) else continue

    hands[at].add(card.clue)
    dealt[card.clue] = seats[at].guest
  }

  dealt
}

// The clues that the players would have between them after this deal.
pub fn pooled(held: Set<Text>, dealt: Deal) -> Set<Text> { held.union(Set.of(dealt.keys())) }

pub fn plausible_seats(clue: Clue, seats: [Seat]) -> List<Size> {
  clue.known_by.filter_map(role => seats.find_where(seat => seat.role == role))
}

fn gives_it_away(mystery: Mystery, seat: Seat, clues: Set<Text>) -> Bool {
  seat.role != mystery.culprit and mystery.is_solved_by(clues)
}

// Strikes seats off the cards until their first choices are fair, and returns the cards that still
// have a seat. Returns none if no fair deal leads to the solution. `pinned` clues keep their seat.
//
// When a seat could solve the case, every fair deal denies it one of the clues that it would use.
// So only those are tried, and red herrings never multiply the work.
fn search(
  mystery: Mystery,
  seats: [Seat],
  held: Set<Text>,
  cards: [Card],
  take pinned: Set<Text>,
) -> List<Card>? {
  live = cards.filter(card => not card.seats.is_empty())
  available = Set.of(live.map(card => card.clue)).union(held)
  if not mystery.is_solved_by(available) { return none }
  if has_monopoly(mystery, seats, live, mystery.useful_clues(available)) { return none }
  suspects = giveaway(mystery, seats, live, pinned) else return live

  for at in suspects {
    var fewer = copy live
    _ = fewer[at].seats.remove(0)
    if search(mystery, seats, held, fewer, copy pinned) is some(found) { return found }
    pinned.add(live[at].clue)  // Every deal that moves this clue has now been ruled out.
  }

  none
}

// Whether every useful clue is one that the same innocent seat knows, or alone can be given. Seeing
// this early saves trying each combination of the ways to a solution.
fn has_monopoly(mystery: Mystery, seats: [Seat], cards: [Card], useful: Set<Text>) -> Bool {
  any number, seat in seats {
    seat.role != mystery.culprit and useful.difference(seat.known).all(clue => {
      cards.any(card => card.clue == clue and card.seats.all(each => each == number))
    })
  }
}

// Finds a seat that could solve the case with its first-choice cards, and returns the positions of
// the unpinned cards that it needs for that. Returns none if there's no such seat.
fn giveaway(mystery: Mystery, seats: [Seat], cards: [Card], pinned: Set<Text>) -> List<Size>? {
  for number, seat in seats {
    var clues = copy seat.known, movable = List<Size>()
    for at, card in cards {
      if card.seats[0] == number and clues.add(card.clue) and not pinned.has(card.clue) {
        movable.push(at)
      }
    }

    if not gives_it_away(mystery, seat, clues) { continue }

    var needed = List<Size>()
    for at in movable {
      clues.swap_remove(cards[at].clue)
      if not mystery.is_solved_by(clues) {
        clues.add(cards[at].clue)
        needed.push(at)
      }
    }

    // Moving a clue to someone else is better than holding it back.
    return needed.sorted_by(at => cards[at].seats.size == 1)
  }

  none
}
