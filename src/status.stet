// Where each guest stands, for the host.
import unicode
import ./game { Game }
import ./guest { Guest }
import ./guide

pub fn overview(game: Game) -> Text {
  var rows = List<List<Text>>()
  for at, guest in game.guests {
    unsent = game.letters.count(letter => letter.to == :guest(at) and letter.delivery is :waiting)
    var row: List<Text> = [
      guest.name,
      standing(game, guest),
      guest.known.size.with_noun("clue", "clues"),
    ]
    if unsent > 0 { row.push("{unsent.with_noun("letter", "letters")} to send") }
    rows.push(row)
  }

  "{game.mystery.title}: {guide.headline(game.last_report())}\n{unicode.format_table(rows, [])}"
}

pub fn standing(game: Game, guest: Guest) -> Text {
  place = match guest.place() {
    :plays(role) => "plays {game.mystery.role(role).name}"
    :detective => "is coming as a detective"
    :spectator => "can only watch"
    :absent => if guest.attendance is :away { "isn't coming" } else { "hasn't answered" }
  }

  offer = guest.offer else return place
  "{place}, and is offered {game.mystery.role(offer.role).name}"
}
