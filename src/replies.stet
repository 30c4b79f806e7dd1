// Understands the mail that comes back. A message is an answer only if it replies to a guest's
// letter, comes from that guest, and plainly says yes, no or pass. Any other that concerns the game
// is pointed out to the host, and is never guessed at.
import html
import printf
import unicode
import zone
import extra/mime
import ./game { Answer, Game, Reply }
import ./party

// `at` is when the file was written, which stands in for a missing Date header.
pub data Arrival { file: Text, contents: List<u8>, at: Moment }

pub fn take_in(edit game: Game, arrivals: [Arrival], now: Moment) {
  for arrival in arrivals.sorted_by(written_at) { take_one(edit game, arrival, now) }
}

fn written_at(arrival: Arrival) -> Moment {
  date = mime.Headers.parse(arrival.contents).get_text("date") else return arrival.at
  zone.parse_email_date(date)?.moment() else arrival.at
}

fn take_one(edit game: Game, arrival: Arrival, now: Moment) {
  (message, _) = mime.parse(arrival.contents, mime.Limits {})
  sender = sender_of(message)

  // The host's own copies of the letters may be in the same mailbox.
  if party.is_same_address(sender, game.party.host.email) { return }

  line = first_line(own_text(message))
  if as_reply(game, message, line, min(written_at(arrival), now)) is some(reply) {
    game.hear(reply, now)
  } else if whom_it_concerns(game, arrival, message) is some(name) {
    quoted =
      printf.replace_control_chars("{arrival.file}, from {sender}: \"{line.first_bytes(200)}\"")
    game.write(
      :host,
      :note("Please read this mail about {name}, which wasn't taken as an answer. {quoted}"),
      now,
    )
  }
}

fn as_reply(game: Game, message: mime.Part, line: Str, sent: Moment) -> Reply? {
  answer = try answer_in(line)
  if message.headers.get_text("auto-submitted") is some(kind) and kind.trim() != "no" {
    return none
  }

  subject = message.headers.get_text("subject") else ""
  parent = message.headers.get_text("in-reply-to") else ""
  found = game.letters.find_where(each => subject.contains(each.code))
    else game.letters.find_where(each => parent.contains(each.code))
  letter = game.letters[try found]
  :guest(guest) = letter.to else return none
  if not party.is_same_address(sender_of(message), game.person(letter.to).email) { return none }

  // The sender's clock may be slow, but a reply can't be older than its letter.
  Reply { guest, answer, about: letter.content.role(), at: max(sent, letter.written_at) }
}

// Finds the guest behind a bounce, a reply from another address, or a message out of the blue.
fn whom_it_concerns(game: Game, arrival: Arrival, message: mime.Part) -> Text? {
  sender = sender_of(message)
  if game.party.guests.first_where(each => party.is_same_address(each.email, sender))
      is some(guest) {
    return guest.name
  }

  subject = message.headers.get_text("subject") else ""
  letter = try game.letters.last_where(each => {
    each.to is :guest(_) and (subject.contains(each.code) or arrival.contents.contains(each.code))
  })

  game.person(letter.to).name
}

fn sender_of(message: mime.Part) -> Text {
  senders = mime.parse_mailboxes_lossy(message.headers.get("from") else [])
  if senders is [only] { only.address } else { "an unknown sender" }
}

fn own_text(message: mime.Part) -> Text {
  parts = message.body_parts("text/plain")
  part = parts.first() else return ""
  if part.headers.content_type() == "text/html" {
    unquoted_html(part.text_lossy())
  } else {
    part.text_lossy()
  }
}

// Some phones send only HTML. This keeps the text above the first quotation.
fn unquoted_html(source: Str) -> Text {
  var text = "", is_hidden = false
  for token in html.tokens(source) {
    match token {
      :start(tag) if tag.name == "blockquote" => break
      :start(tag) if tag.name is "style" | "title" | "script" => is_hidden = true
      :start(tag) => if tag.name is "br" | "div" | "p" { text.add("\n") }
      :end(_) => is_hidden = false
      :text(words) => if not is_hidden { text.add(words.replace("\r", " ").replace("\n", " ")) }
      :comment(_) => {}
    }
  }

  text
}

// Skips quoted lines, since some people answer below them.
fn first_line(text: Str) -> Text {
  text.lines()
      .map(line => unicode.trim(line))
      .first_where(
        line => not (line.is_empty() or line.starts_with(">") or line.ends_with("wrote:"))
      )
    else ""
}

// Only good manners may follow the answer, so that "No problem!" doesn't drop a guest.
fn answer_in(line: Str) -> Answer? {
  plain = line.lower_ascii().replace(",", " ").replace(".", " ").replace("!", " ")
  words = plain.words().list()
  answer = try Answer.from_name(try words.first())
  is_plain = words[1..].all(word => word is "please" | "thanks" | "thank" | "you" | "sorry")
  if is_plain { answer } else { none }
}
