// Decides whether the game is ready. That rests on what was delivered, and never on a plan.
import ./game { Game, Letter, Player, Verdict }
import ./gaps
import ./guest { Guest }
import ./mystery { Mystery, follows }
import ./packets { Plan }

spec fn is_confirmed(guest: Guest) -> Bool {
  guest.attendance == :coming and (guest.role is not none or guest.seen_culprit is none)
}

spec fn brings(game: Game, letter: Letter, clue: Text) -> Bool {
  letter.delivery is :delivered(_)
    and letter.content is :packet(packet)
    and packet.clues.has(clue)
    and letter.to is :guest(at)
    and at < game.guests.size
    and is_confirmed(game.guests[at])
}

pub fn judge(game: Game, now: Moment) -> Verdict {
  // The confirmed guests' clues lead to the solution.
  claim if result is :ready(_) {
    follows(game.mystery.deductions, clues_at_table(game), game.mystery.solution)
  }

  // No innocent guest can solve the case alone, or has been told the answer.
  claim if result is :ready(_) {
    every guest in game.guests {
      if is_confirmed(guest) and guest.role != game.mystery.culprit {
        guest.seen_culprit is none
          and not follows(game.mystery.deductions, guest.known, game.mystery.solution)
      }
    }
  }

  // Every essential role is played by a guest who is coming.
  claim if result is :ready(_) {
    every role in game.mystery.roles {
      if role.essential {
        any guest in game.guests { guest.role == role.id and guest.attendance == :coming }
      }
    }
  }

  // From the last call on, the host isn't kept waiting.
  claim if now >= game.party.last_call() { result is not :waiting }

  is_late = now >= game.party.last_call()
  if not is_late and game.has_open_offers() { return :waiting }

  plan = packets.plan(game, now)
  has_sent_all = game.party.stage_at(now) == game.party.stages.size and plan.dealt.is_empty()
  if (is_late or has_sent_all) and is_playable(game) { return :ready(players(game)) }
  if not plan.works(game) { return :stuck(flaws(game, plan)) }
  if is_late { :stuck(delays(game, plan)) } else { :waiting }
}

// The clues that have been delivered to guests who are playing.
fn clues_at_table(game: Game) -> Set<Text> {
  claim every clue: Text {
    result.has(clue) == any letter in game.letters { brings(game, letter, clue) }
  }

  var clues = Set<Text>()
  for letter in game.letters {
    :guest(at) = letter.to else continue
    :packet(packet) = letter.content else continue
    if game.guests[at].is_playing() and letter.delivery is :delivered(_) {
      clues.extend(packet.clues)
    }
  }

  clues
}

fn is_playable(game: Game) -> Bool {
  game.mystery.roles.all(role => not role.essential or game.player_of(role.id) is not none)
    and game.mystery.is_solved_by(clues_at_table(game))
    and not game.guests.any(guest => knows_too_much(game.mystery, guest))
    and unbriefed(game).is_empty()
}

fn knows_too_much(mystery: Mystery, guest: Guest) -> Bool {
  guest.is_playing()
    and guest.role != mystery.culprit
    and (guest.seen_culprit is not none or mystery.is_solved_by(guest.known))
}

// The guests who have a role, but not yet all of its packets.
fn unbriefed(game: Game) -> List<Text> {
  var names = List<Text>()
  for at, guest in game.guests {
    role = guest.role else continue
    has_secret = game.delivered_packets(at).any(packet => packet.role == role)
    if not has_secret or not game.waiting_packets(at).is_empty() { names.push(guest.name) }
  }

  names
}

fn players(game: Game) -> List<Player> {
  var players = List<Player>()
  for at, guest in game.guests {
    if not guest.is_playing() { continue }
    clues = Set.of(game.delivered_packets(at).flat_map(packet => packet.clues))
    players.push(Player { name: guest.name, role: guest.role, clues: clues.keys() })
  }

  players
}

// Why no deal can work.
fn flaws(game: Game, plan: Plan) -> List<Text> {
  plan.uncast.map(role => "Nobody is playing {role.name}, which is an essential role.")
    + gaps.explain(game.mystery, plan.seats, plan.dealt, plan.clues)
}

// Why a deal that would work hasn't.
fn delays(game: Game, plan: Plan) -> List<Text> {
  var undelivered = copy plan.dealt
  for at, guest in game.guests {
    for clue in game.waiting_packets(at).flat_map(packet => packet.clues) {
      undelivered[clue] = guest.name
    }
  }

  gaps.explain(game.mystery, plan.seats, undelivered, clues_at_table(game))
    + unbriefed(game).map(name => "A packet hasn't reached {name}.")
    + game.guests
      .filter(guest => knows_too_much(game.mystery, guest))
      .map(guest => "{guest.name} could solve it alone.")
}
