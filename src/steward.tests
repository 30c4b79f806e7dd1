// Plays hundreds of fickle families, and judges each night only by the mail that went out.
import random
import ./game { Answer, Reply }
import ./rules
import ./samples { family, marrow }

// The example's deductions, worked out by hand.
fn solves(clues: Set<Text>) -> Bool {
  ["lullaby", "empty-bed", "unbroken-lock", "spare-key", "card-game"].all(clue => clues.has(clue))
    and (clues.has("silent-bells") or clues.has("wheel-track"))
}

// What one guest's mailbox may hold, what it surely holds, and what they last said.
data Mailbox {
  perhaps: Set<Text> = Set(),
  surely: Set<Text> = Set(),
  has_culprit_packet: Bool = false,
  is_coming: Bool = false,
}

// Returns whether the night ended ready.
fn play(edit rng: random.Rng) -> Bool {
  // Letting few characters know most of the clues makes it easy to give the case away.
  var mystery = marrow(), party = family()
  favorite = mystery.roles[rng.below(6)].id
  for edit clue in mystery.clues {
    if rng.below(8) > 0 { clue.known_by.insert(0, favorite) }
  }

  party.guests.truncate(4 + rng.below(4))
  party.evening = "2027-01-07T19:00:00+01:00"

  var game = Game.new(mystery, party, "key"), now = party.stages[0] - 24h
  var boxes = party.guests.map(_ => Mailbox {})
  while now < party.starts_at() {
    now = now + 1m * rng.below(300)
    before = copy game

    // A guest answers one of their letters, which is usually the latest.
    who = Size(rng.below(boxes.size))
    read = game.letters.filter(each => each.to == :guest(who) and each.delivery is :delivered(_))
    if (if rng.below(4) == 0 { rng.choice(read) } else { read.last() }) is some(letter) {
      answer: Answer = match rng.below(14) {
        0 => :no
        1 => :pass
        else => :yes
      }

      game.hear(Reply { guest: who, answer, about: letter.content.role(), at: now }, now)
      boxes[who].is_coming = answer != :no
    }

    advance(edit game, now)
    expect rules.are_kept(before, game, now)
    for at in 0..game.letters.size {
      if game.letters[at].delivery is :waiting {
        is_confirmed = rng.below(4) > 0
        receive(edit boxes, game, at, is_confirmed)
        if is_confirmed { game.mark_delivered(at, now) }
      }
    }
  }

  expect game.last_report() is not :waiting
  if game.last_report() is :stuck(reasons) { expect not reasons.is_empty() }
  game.last_report() is :ready(_)
}

fn receive(edit boxes: List<Mailbox>, game: Game, at: Size, is_confirmed: Bool) {
  letter = game.letters[at]
  if letter.content is :report(:ready(cast)) {
    var pool = Set<Text>()
    for player in cast {
      box = boxes[game.guests.find_where(guest => guest.name == player.name) else panic("a guest")]
      expect box.is_coming
      expect player.role == "vicar" or not (box.has_culprit_packet or solves(box.perhaps))
      pool.add_all(box.surely)
    }

    expect solves(pool)
    expect ["lady", "vicar", "gardener"].all(role => cast.count(each => each.role == role) == 1)
  }

  :guest(who) = letter.to else return
  edit box = boxes[who]
  if box.has_culprit_packet { expect letter.content.role() is none | some("vicar") }
  :packet(packet) = letter.content else return
  expect box.is_coming
  box.perhaps.extend(packet.clues)
  if is_confirmed { box.surely.extend(packet.clues) }
  if packet.role == "vicar" { box.has_culprit_packet = true }
  expect box.has_culprit_packet or not solves(box.perhaps)
}

test "whoever drops out or comes back, the mail keeps the rules" {
  set_time_limit(120s)
  var rng = random.new(7), ready = 0
  for _ in 0..300 {
    if play(edit rng) { ready += 1 }
  }

  expect 50 < ready < 250  // Both endings were really tried.
}
