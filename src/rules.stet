// What every change to a game has to keep true. It's checked just before each save, and so before
// any letter leaves. It doesn't use the casting or dealing code, so that a slip there shows up
// here.
import ./game { Game, Letter }

pub fn are_kept(before: Game, after: Game, now: Moment) -> Bool {
  nothing_is_forgotten(before, after)
    and packets_are_remembered(after)
    and nobody_knows_too_much(after)
    and no_role_is_shared(after)
    and after.letters[before.letters.size..].all(letter => may_be_written(after, letter, now))
}

fn nothing_is_forgotten(before: Game, after: Game) -> Bool {
  if after.guests.size < before.guests.size or after.letters.size < before.letters.size {
    return false
  }

  keeps_guests = every at, was in before.guests {
    after.guests[at].name == was.name
      and after.guests[at].known.has_all(was.known)
      and (was.seen_culprit is none or after.guests[at].seen_culprit == was.seen_culprit)
  }

  keeps_letters = every at, was in before.letters {
    after.letters[at].to == was.to and after.letters[at].content == was.content
  }

  keeps_guests and keeps_letters
}

fn packets_are_remembered(game: Game) -> Bool {
  game.letters.all(letter => {
    :packet(packet) = letter.content else return true
    :guest(at) = letter.to else return false
    packet.clues.all(clue => game.guests[at].known.has(clue))
      and (packet.role != game.mystery.culprit or game.guests[at].seen_culprit is not none)
  })
}

// Guest's own claim keeps anyone who has seen the culprit's packet out of the other roles.
fn nobody_knows_too_much(game: Game) -> Bool {
  game.guests.all(guest => match guest.seen_culprit {
    some(role) => role == game.mystery.culprit
    none => not game.mystery.is_solved_by(guest.known)
  })
}

fn no_role_is_shared(game: Game) -> Bool {
  game.mystery.roles.all(role => {
    game.guests.count(guest => guest.role == role.id or guest.offer?.role == role.id) <= 1
  })
}

fn may_be_written(game: Game, letter: Letter, now: Moment) -> Bool {
  :packet(packet) = letter.content else return true
  :guest(at) = letter.to else return false
  game.guests[at].role == packet.role
    and game.party.stages[0] <= now
    and packet.clues.all(id => game.mystery.clues.any(clue => {
      clue.id == id and clue.known_by.has(packet.role) and game.party.stages[clue.stage - 1] <= now
    }))
}
