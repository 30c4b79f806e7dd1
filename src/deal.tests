import random
import ./mystery { Deduction, Role }
import ./samples { ids, marrow }

fn seats_for(roles: Str) -> List<Seat> { roles.words().map(role => Seat { guest: role, role }) }

test "with a full cast, every clue goes to its first choice" {
  dealt = deal(marrow(), seats_for("lady vicar gardener cook nephew constable"), Set())
  expect dealt == Map.of(marrow().clues, clue => (clue.id, clue.known_by[0]))
}

test "an absent character's clue goes to the next who could know it, or to nobody" {
  dealt = deal(marrow(), seats_for("lady vicar gardener nephew"), ids("lullaby"))
  expect dealt.get("card-game") == "nephew" and dealt.get("empty-bed") == "lady"
  expect not dealt.has("wheel-track") and not dealt.has("lullaby")
}

// The solution is "s", and the culprit is "r0".
fn puzzle(known_by: [List<Text>], deductions: [Deduction]) -> Mystery {
  Mystery {
    ..marrow(),
    culprit: "r0",
    solution: "s",
    roles: List<Role>(),
    clues: List.filled_by(known_by.size, at => {
      Clue { id: "c{at}", stage: 1, text: "?", known_by: known_by[at] }
    }),
    deductions,
  }
}

fn step(id: Text, ways: [Str]) -> Deduction {
  Deduction { id, text: "!", from: ways.map(way => ids(way).keys()) }
}

test "an earlier clue is moved when the last one has nowhere else to go" {
  mystery = puzzle([["r1", "r2"], ["r1"]], [step("s", ["c0 c1"])])
  expect deal(mystery, seats_for("r1 r2"), Set()) == Map.of_pairs([("c0", "r2"), ("c1", "r1")])
}

test "a clue that was sent under another role still counts" {
  mystery = puzzle([["r3"], ["r1", "r2"]], [step("s", ["c0 c1"])])
  var seats = seats_for("r1 r2")
  seats[0].known.add("c0")
  expect deal(mystery, seats, ids("c0")) == Map.of_pairs([("c1", "r2")])
}

test "the culprit may know everything" {
  mystery = puzzle([["r0"], ["r0"]], [step("s", ["c0 c1"])])
  expect deal(mystery, seats_for("r0"), Set()).size == 2
}

test "hundreds of red herrings don't slow down a hopeless search" {
  herring: List<Text> = ["r1", "r2", "r3"]
  mystery = puzzle(List.filled(300, herring) + [["r1"], ["r1"]], [step("s", ["c300 c301"])])
  expect deal(mystery, seats_for("r1 r2 r3"), Set()).size == 301
}

test "a case with 2^40 ways to solve it is settled quickly" {
  var steps = List.filled_by(40, at => step("d{at}", ["c{2 * at}", "c{2 * at + 1}"]))
  steps.push(Deduction { id: "s", text: "!", from: [steps.map(each => each.id)] })
  only_r1: List<Text> = ["r1"]
  var mystery = puzzle(List.filled(80, only_r1), steps)
  seats = seats_for("r1 r2")
  expect not mystery.is_solved_by(pooled(Set(), deal(mystery, seats, Set())))

  mystery.clues[each(0, 41, 79)].known_by.push("r2")
  expect mystery.is_solved_by(pooled(Set(), deal(mystery, seats, Set())))
}

// ## A model that tries every deal

// Sets of five clues and two deductions are bit masks: bits 0 to 4, then d, then s.
fn solves(ways_to_d: [Int], ways_to_s: [Int], clues: Int) -> Bool {
  facts = if ways_to_d.any(way => (way & clues) == way) { clues | 32 } else { clues }
  ways_to_s.any(way => (way & facts) == way)
}

fn names(mask: Int, all: Str) -> List<Text> {
  var names = List<Text>()
  for bit, name in all.words().list() {
    if ((mask >> bit) & 1) == 1 { names.push(name) }
  }

  names
}

test "a deal is fair and plausible, and solves the case whenever any deal could" {
  facts = "c0 c1 c2 c3 c4 d"
  var rng = random.new(1), solvable = 0
  for _ in 0..1500 {
    ways_to_d = List.filled_by(1 + rng.below(2), _ => 1 + rng.below(31))
    ways_to_s = List.filled_by(1 + rng.below(3), _ => 1 + rng.below(63))
    plausible = List.filled_by(5, _ => rng.below(8) & (rng.below(8) | 6))
    known = List.filled_by(3, _ => rng.below(32) & rng.below(32) & rng.below(32))
    held = (known[0] | known[1] | known[2] | rng.below(32)) & rng.below(32) & rng.below(32)
    if known[1..].any(clues => solves(ways_to_d, ways_to_s, clues)) { continue }

    // Each base-4 digit of `choice` is a clue's seat, or 3 for nobody.
    var is_possible = false
    for choice in 0..1024 {
      var hands = copy known, pool = held, is_allowed = true
      for clue in 0..5 {
        seat = (choice >> (2 * clue)) & 3
        if seat == 3 { continue }
        if ((plausible[clue] >> seat) & 1) == 0 or ((held >> clue) & 1) == 1 { is_allowed = false }
        hands[seat] |= 1 << clue
        pool |= 1 << clue
      }

      if is_allowed and solves(ways_to_d, ways_to_s, pool) {
        is_possible = is_possible or not hands[1..].any(hand => solves(ways_to_d, ways_to_s, hand))
      }
    }

    mystery = puzzle(plausible.map(mask => names(mask, "r0 r1 r2")), [
      Deduction { id: "d", text: "!", from: ways_to_d.map(way => names(way, facts)) },
      Deduction { id: "s", text: "!", from: ways_to_s.map(way => names(way, facts)) },
    ])
    seats = List.filled_by(3, at => {
      Seat { guest: "{at}", role: "r{at}", known: Set.of(names(known[at], facts)) }
    })

    var hands = copy known, pool = held
    for id, guest in deal(mystery, seats, Set.of(names(held, facts))) {
      clue = id[1..].to_int() else panic("a clue's number")
      seat = guest.to_int() else panic("a seat's number")
      expect ((plausible[clue] >> seat) & 1) == 1 and ((held >> clue) & 1) == 0
      hands[seat] |= 1 << clue
      pool |= 1 << clue
    }

    expect not hands[1..].any(hand => solves(ways_to_d, ways_to_s, hand))
    expect solves(ways_to_d, ways_to_s, pool) == is_possible
    if is_possible { solvable += 1 }
  }

  expect 300 < solvable < 1200  // Both outcomes were really tried.
}
