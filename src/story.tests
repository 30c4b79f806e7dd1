// Plays out a game night without any ports.
import ./game { Answer, Content, Game, Reply }
import ./guest { Guest }
import ./samples { family, marrow }
import ./steward

pub data Story { game: Game, now: Moment, is_mail_down: Bool = false }

// Starts a day before the first stage, with this many of the example's guests.
pub fn Story.new(guests: Int, is_mail_down: Bool = false) -> Story {
  var party = family()
  party.guests.truncate(guests)
  now = party.stages[0] - 24h
  var story = Story { game: Game.new(marrow(), party, "key"), now, is_mail_down }
  story.wait(0s)
  story
}

pub fn Story.wait(edit self, time: Duration) {
  @now = @now + time
  for _ in 0..2 {
    steward.advance(edit @game, @now)
    if @is_mail_down { return }
    for at in 0..@game.letters.size { @game.mark_delivered(at, @now) }
  }
}

pub fn Story.number_of(self, name: Str) -> Size {
  @game.guests.find_where(guest => guest.name == name) else panic("no such guest")
}

pub fn Story.guest(self, name: Str) -> Guest { @game.guests[@number_of(name)] }

// Each of these guests answers about the role that they're offered, or else the one they have.
pub fn Story.say(edit self, names: Str, answer: Answer) {
  for name in names.words() {
    guest = @guest(name)
    about = guest.offer?.role else guest.role
    @game.hear(Reply { guest: @number_of(name), answer, about, at: @now }, @now)
    @wait(0s)
  }
}

pub fn Story.mail_for(self, name: Str) -> List<Content> {
  @game.letters
    .filter(letter => letter.delivery is :delivered(_) and @game.person(letter.to).name == name)
    .map(letter => letter.content)
}

// For example, "Ann=lady Ben?vicar", where a question mark is an offer.
pub fn Story.roles(self) -> Text {
  @game.guests
    .filter(guest => guest.role is not none or guest.offer is not none)
    .map(guest => {
      role = guest.role.map(role => "={role}") else ""
      "{guest.name}{role}{guest.offer.map(offer => "?{offer.role}") else ""}"
    })
    .join(" ")
}

// For example, "cook(card-game) lady()".
pub fn Story.packets_for(self, name: Str) -> Text {
  @mail_for(name)
    .filter_map(content => {
      :packet(packet) = content else return none
      "{packet.role}({packet.clues.join(" ")})"
    })
    .join(" ")
}
