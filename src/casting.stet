// Invites the guests, and offers each role that falls vacant to someone else.
import ./game { Game }
import ./guest { Guest, Offer }
import ./mystery { Role }
import ./packets

pub fn cast(edit game: Game, now: Moment) {
  for at in 0..game.guests.size {
    offer = game.guests[at].offer else continue
    if deadline(game, offer) is some(end) and end <= now { game.guests[at].miss_offer() }
  }

  for role in game.mystery.roles.sorted_by(role => not role.essential) {
    if is_vacant(game, role) and candidate(game, role) is some(at) {
      offer_role(edit game, at, role.id, now)
    }
  }

  for at in 0..game.guests.size {
    if game.guests[at].attendance is :uninvited {
      game.guests[at].invite()
      game.write(:guest(at), :invitation(none), now)
    }
  }

  game.withdraw_stale_letters()
}

// The time to reply starts when the letter is delivered, so that nobody loses a role while the mail
// is down. If only this letter is stuck, it starts when other mail gets through.
pub fn deadline(game: Game, offer: Offer) -> Moment? {
  letter = game.letters[offer.letter]
  start = if letter.delivery is :delivered(at) {
    at
  } else {
    deliveries = game.letters.filter_map(other => {
      if other.delivery is :delivered(at) and at >= letter.written_at { at } else { none }
    })

    try deliveries.min()
  }

  start + game.party.reply_time(start)
}

fn is_vacant(game: Game, role: Role) -> Bool {
  not game.guests.any(guest => guest.role == role.id or guest.offer?.role == role.id)
}

// Guests without a role are asked first, starting with those who are coming. After them, a guest
// may be asked to give up an optional role for an essential one, or for one that saves the case.
fn candidate(game: Game, role: Role) -> Size? {
  guests = game.guests
  askable =
    List.filled_by(guests.size, at => Size(at)).filter(at => guests[at].can_be_offered(role.id))
  free = askable.filter(at => guests[at].role is none)
  if not free.is_empty() { return free.min_by(at => urgency(guests[at])) }

  movable = askable.filter(at => {
    guests[at].role is some(own) and not game.mystery.role(own).essential
  })

  hoped = guests.map(guest => guest.hoped_role())
  if not role.essential and packets.plan_for(game, hoped).works(game) { return none }

  helpful = movable.last_where(at => {
    var moved = copy hoped
    moved[at] = role.id
    packets.plan_for(game, moved).works(game)
  })

  if helpful is none and role.essential { movable.last() } else { helpful }
}

// A spectator comes first, since the role that they can be offered is their only way to play.
fn urgency(guest: Guest) -> Int {
  match guest.place() {
    :spectator => 0
    :detective => 1
    :absent | :plays(_) => 2
  }
}

fn offer_role(edit game: Game, at: Size, role: Str, now: Moment) {
  is_first_letter = game.guests[at].attendance is :uninvited
  game.guests[at].make_offer(Offer { role, letter: game.letters.size })
  game.guests[at].invite()
  game.write(:guest(at), if is_first_letter { :invitation(role) } else { :offer(role) }, now)
}
