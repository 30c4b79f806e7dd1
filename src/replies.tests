import ./story { Story }

test "only a plain answer is understood" {
  expect answer_in("YES") == :yes and answer_in("Yes please!") == :yes
  expect answer_in("No, sorry.") == :no and answer_in("pass, thank you") == :pass
  expect answer_in(each("", "No problem!", "Yes?", "Noé", "yes no", "Yes, but late")) is none
}

fn arrival(from: Str, headers: Str, body: Str) -> Arrival {
  contents = copy "From: <{from}@example.com>\r\n{headers}\r\n\r\n{body}".bytes
  Arrival { file: "1.eml", contents, at: Moment.epoch() }
}

// Ann has been invited to play the lady. CODE stands for her invitation's code.
fn after(arrivals: [Arrival]) -> Game {
  var story = Story(3)
  code = story.game.letters[0].code
  filled = arrivals.map(each => Arrival { ..each, contents: each.contents.replace("CODE", code) })
  take_in(edit story.game, filled, story.now + 10h)
  story.game
}

fn notes(game: Game) -> List<Text> {
  game.letters.filter_map(letter => if letter.content is :note(note) { note } else { none })
}

test "a reply is found by its subject or its thread, above or below a quotation" {
  headers = each("Subject: Re: invited [CODE]", "In-Reply-To: <CODE.1@example.com>")
  body = each("\r\n yes\r\n\r\n> NO\r\n", "On Friday, Rose wrote:\r\n> NO\r\n\r\nYes!")
  game = after([arrival("ANN", headers, body)])
  expect game.guests[0].role == "lady" and notes(game).is_empty()
}

test "encoded and HTML replies are read" {
  base64 = arrival("ann", "Subject: CODE\r\nContent-Transfer-Encoding: base64", "eWVzCg==")
  page = arrival(
    "ann",
    "Subject: CODE\r\nContent-Type: text/html",
    "<style>p</style><div>Yes&nbsp;</div><div>Ann</div><blockquote>NO</blockquote>",
  )
  expect after([each(base64, page)]).guests[0].role == "lady"
}

test "anything doubtful changes nothing, and the host is told" {
  game = after([
    each(
      arrival("ann", "Subject: CODE", "No problem, I'll be there"),
      arrival("ann", "Subject: CODE\r\nAuto-Submitted: auto-replied", "No"),
      arrival("ann", "Subject: Saturday", "no"),
      arrival("stranger", "Subject: Fwd: CODE", "no"),
      arrival("mailer-daemon", "Subject: Undeliverable", "Message-ID: <CODE@example.com>"),
    ),
  ])
  expect game.guests == after([]).guests
  expect notes(game) is [note] and note.starts_with("Please read this mail about Ann")
}

test "one guest can't answer for another" {
  expect after([arrival("ben", "Subject: CODE", "no")]).guests == after([]).guests
}

test "other mail, and the host's own, is left alone" {
  other = each(arrival("shop", "Subject: Sale", "yes"), arrival("rose", "Subject: CODE", "no"))
  expect after([other]) == after([])
}

fn dated(date: Str, body: Str) -> Arrival { arrival("ann", "Subject: CODE\r\nDate: {date}", body) }

test "replies count in the order they were written" {
  game = after([dated("31 Dec 2026 12:00 +0000", "no"), dated("31 Dec 2026 13:00 +0200", "yes")])
  expect game.guests[0].attendance == :away and notes(game).is_empty()
}

test "a date in the future doesn't silence later replies" {
  game = after([dated("1 Jan 2999 12:00 +0000", "yes")])
  expect game.guests[0].heard_at == Story(3).now + 10h
}

test "damaged mail is survived" (position: u16, junk: List<u8>) {
  var damaged = arrival("ann", "Subject: CODE\r\nContent-Type: text/html", "<p>yes</p>")
  at = Int(position) % damaged.contents.size
  damaged.contents = concat([damaged.contents[..at], junk, damaged.contents[at..]])
  expect after([damaged]).guests[1..] == after([]).guests[1..]
}
