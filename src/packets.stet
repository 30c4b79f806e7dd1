// Plans where every remaining clue should go, and releases the ones whose stage has begun. The plan
// is made afresh each time, so only a clue that has been released is fixed.
import ./deal { Deal, Seat }
import ./game { Game, Packet }
import ./mystery { Role }

// `clues` are those that the players would have between them, once all of `dealt` is sent.
pub data Plan { seats: List<Seat>, dealt: Deal, clues: Set<Text>, uncast: List<Role> }

// Until the last call, an offer is expected to be accepted, so that its character's clues aren't
// given away while the guest is making up their mind.
pub fn plan(game: Game, now: Moment) -> Plan {
  is_hopeful = now < game.party.last_call()
  plan_for(game, game.guests.map(guest => if is_hopeful { guest.hoped_role() } else { guest.role }))
}

// `roles` has each guest's role.
pub fn plan_for(game: Game, roles: [Text?]) -> Plan {
  var seats = List<Seat>(), held = Set<Text>()
  for at, guest in game.guests {
    if roles[at] is some(role) {
      seats.push(Seat { guest: guest.name, role, known: guest.known })
    }

    if guest.is_playing() {
      held.extend(live_packets(game, at).flat_map(packet => packet.clues))
    }
  }

  dealt = deal.deal(game.mystery, seats, held)
  clues = deal.pooled(held, dealt)
  uncast = game.mystery.roles.filter(role => {
    role.essential and not seats.any(seat => seat.role == role.id)
  })

  Plan { seats, dealt, clues, uncast }
}

pub fn Plan.works(self, game: Game) -> Bool {
  @uncast.is_empty() and game.mystery.is_solved_by(@clues)
}

// The packets that a guest has, or that are on their way.
fn live_packets(game: Game, guest: Size) -> List<Packet> {
  game.delivered_packets(guest) + game.waiting_packets(guest)
}

// A secret can't be taken back, so none is sent while there's no plan that works.
pub fn release(edit game: Game, now: Moment) {
  stage = game.party.stage_at(now)
  current = plan(game, now)
  if stage == 0 or not current.works(game) { return }

  for at in 0..game.guests.size {
    name = game.guests[at].name
    role = game.guests[at].role else continue
    if not current.seats.any(seat => seat.guest == name and seat.role == role) { continue }

    clues = game.mystery.clues
      .filter(clue => clue.stage <= stage and current.dealt.get(clue.id) == name)
      .map(clue => clue.id)
    if clues.is_empty() and live_packets(game, at).any(packet => packet.role == role) { continue }
    game.write_packet(at, Packet { role, clues }, now)
  }
}
