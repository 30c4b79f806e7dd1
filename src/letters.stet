// The words of each letter. Only a packet, or a letter to the host, has anything secret in it.
import ./game { Game, Letter, Packet }
import ./guest { Place }
import ./guide
import ./wording

pub data Draft { topic: Text, subject: Text, body: Text }

pub fn draft(game: Game, letter: Letter, now: Moment) -> Draft {
  (topic, text) = match letter.content {
    :invitation(role) => ("you're invited", invitation(game, role, now))
    :offer(role) => ("a role has opened up", offer(game, role, now))
    :confirmation(place) => (confirmation_topic(game, place), confirmation(game, place))
    :packet(secrets) => ("for your eyes only", packet(game, secrets))
    :report(verdict) => (guide.headline(verdict), guide.report(game, verdict))
    :note(note) => ("a note for the host", "{note}\n")
  }

  subject = "{game.mystery.title}: {topic}"
  if letter.to is :host { return Draft { topic, subject, body: text } }
  Draft {
    topic,
    subject: "{subject} [{letter.code}]",
    body: "Dear {game.person(letter.to).name},\n\n{text}\n{game.party.host.name}\n",
  }
}

fn invitation(game: Game, role: Text?, now: Moment) -> Text {
  part = if role is some(id) {
    offer(game, id, now)
  } else {
    """
      Come as a detective, and you'll be asked if a role opens up.

      Please reply with one word on the first line:
        YES   I'll be there
        NO    I can't come

      """
  }

  "You're invited to {game.mystery.title}, on {game.party.evening_text()}.\n\n"
    + "{game.mystery.premise}\n\n{part}"
}

fn offer(game: Game, id: Str, now: Moment) -> Text {
  role = game.mystery.role(id)
  """
    Will you play {role.name}?
    {role.description}

    Please reply within {wording.span(game.party.reply_time(now))}, with one word on the first line:
      YES   I'll play this role, in place of any that I have
      PASS  I'll be there, but not in this role
      NO    I can't come at all

    """
}

fn confirmation_topic(game: Game, place: Place) -> Text {
  match place {
    :plays(role) => "you're playing {game.mystery.role(role).name}"
    :detective => "you're coming as a detective"
    :spectator => "you're coming to watch"
    :absent => "sorry you can't come"
  }
}

fn confirmation(game: Game, place: Place) -> Text {
  news = match place {
    :plays(role) => "{game.mystery.role(role).name} is yours. Watch for your secret packets."
    :detective => "You're coming as a detective, with no role unless you accept a new offer."
    :spectator => "You know who did it, so you can only watch. Not a word to anyone!"
    :absent => return "You'll be missed! Keep any secrets to yourself. Reply YES if plans change.\n"
  }

  "{news}\nSee you on {game.party.evening_text()}. Reply NO if plans change.\n"
}

fn packet(game: Game, secrets: Packet) -> Text {
  role = game.mystery.role(secrets.role)
  var text = "You are {role.name}. Don't let anyone else read this.\n\nYour secret: {role.secret}\n"
  if role.id == game.mystery.culprit { text.add("You are the culprit.\n") }
  if not secrets.clues.is_empty() {
    text.add("\nYou have learned:\n")
    text.add(wording.bullets(secrets.clues.map(clue => game.mystery.clue(clue).text)))
  }

  text.add("\nOn the evening, you may lie about your secret, but you must share your clues.\n")
  text + "Reply NO if you can't come after all.\n"
}
