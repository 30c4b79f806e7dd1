// Takes up the host's edits to a game that has begun, unless they'd go back on what has been sent.
import ./game { Game }
import ./guest { Guest }
import ./mystery { Mystery }
import ./party { Party, is_same_address }

// Returns a sentence for each reason that the game can't go on with these files.
pub fn conflicts(game: Game, mystery: Mystery, party: Party) -> List<Text> {
  mystery_conflicts(game, mystery) + party_conflicts(game, party)
}

fn mystery_conflicts(game: Game, mystery: Mystery) -> List<Text> {
  var conflicts = List<Text>()
  if mystery.culprit != game.mystery.culprit { conflicts.push("the culprit can't change") }
  for role in game.mystery.roles {
    if not mystery.roles.any(each => each.id == role.id) {
      conflicts.push("the role {role.id} can't be removed")
    }
  }

  for clue in game.mystery.clues {
    is_sent = game.guests.any(guest => guest.known.has(clue.id))
    if is_sent and not mystery.clues.any(each => each.id == clue.id) {
      conflicts.push("the clue {clue.id} has been sent, so it can't be removed")
    }
  }

  for guest in game.guests {
    if guest.seen_culprit is none and mystery.is_solved_by(guest.known) {
      conflicts.push("{guest.name} could solve it alone, with the clues that they've been sent")
    }
  }

  conflicts
}

// A new name for an old mailbox would let someone start afresh with all that they've seen.
fn party_conflicts(game: Game, party: Party) -> List<Text> {
  var conflicts = List<Text>()
  if party.host.name != game.party.host.name { conflicts.push("the host's name can't change") }
  for guest in game.guests {
    if not party.guests.any(person => person.name == guest.name) {
      conflicts.push("{guest.name} can't be renamed or removed, but you can record a no for them")
    }
  }

  owners = game.party.people() + game.former_addresses
  for person in party.people() {
    for owner in owners {
      if is_same_address(owner.email, person.email) and owner.name != person.name {
        conflicts.push_unique("{person.email} was {owner.name}'s, so {person.name} can't use it")
      }
    }
  }

  conflicts
}

// Guests keep their positions, whatever order the file now lists them in.
pub fn revise(edit game: Game, mystery: Mystery, party: Party, now: Moment) {
  require conflicts(game, mystery, party).is_empty()

  is_rescheduled = party.starts_at() != game.party.starts_at()
  for person in game.party.people() {
    if not party.people().has(person) { game.former_addresses.push_unique(person) }
  }

  var people = copy game.party.guests
  for person in party.guests {
    at = people.find_where(each => each.name == person.name) else {
      people.push(person)
      game.guests.push(Guest.new(person.name))
      continue
    }

    has_moved = not is_same_address(people[at].email, person.email)
    people[at] = person
    if has_moved { withdraw_all_mail(edit game, at) }
    if has_moved or is_rescheduled { ask_again(edit game, at, now) }
  }

  game.party = Party { ..party, guests: people }
  game.mystery = mystery
  game.withdraw_stale_letters()
}

// The old address may have been wrong, so its packets no longer count as delivered.
fn withdraw_all_mail(edit game: Game, guest: Size) {
  for edit letter in game.letters {
    if letter.to == :guest(guest) { letter.delivery = :withdrawn }
  }
}

fn ask_again(edit game: Game, at: Size, now: Moment) {
  game.guests[at].reinvite()
  if game.guests[at].attendance is :coming {
    game.write(:guest(at), :confirmation(game.guests[at].place()), now)
  }
}
