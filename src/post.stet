// Sends the letters that the saved game is waiting to send.
import settings
import smtp
import tasks
import server/mail { Relay }
import ./folder { Mistake }
import ./game { Game, Recipient }
import ./letters { Draft }
import ./party { Person }
import ./store

// `postponed` holds the least time that the relay asked to be left alone for.
pub type Round = nothing_to_send | sent | postponed(Duration)

pub fn relay() -> Relay {
  configured_relay() catch e {
    fail Mistake { message: "can't send mail: {e.operator_message()}" }
  }
}

fn configured_relay() -> Relay {
  if settings.has("LOCAL_SMTP") { return mail.relay_plain("LOCAL_SMTP") }
  relay = mail.relay("SMTP")
  if settings.has("SMTP_LOGIN") { relay.with_login_from_env("SMTP_LOGIN") } else { relay }
}

// Sends one person's oldest waiting letter in a saved game. It stays waiting unless the relay gives
// a definite answer, and a second copy has the same Message-ID as the first.
pub fn send_next(relay: Relay, game: Game, to: Recipient) -> Round {
  at = game.letters.find_where(letter => letter.to == to and letter.delivery is :waiting)
    else return :nothing_to_send
  person = game.person(to)
  draft = letters.draft(game, game.letters[at], Clock.now())

  match mail.try_send_smtp(
    relay,
    "",
    message(game.party.host, person, draft, game.letters[at].code),
  ) {
    :done(_) => {
      _ = as_cleanup(() => store.change((latest, now) => latest.mark_delivered(at, now)))
      Console.print("Sent to {person.name}: {draft.topic}")
      :sent
    }
    :give_up(e, _) => {
      reason = e.operator_message()
      _ = as_cleanup(() => store.change((latest, now) => latest.mark_refused(at, reason, now)))
      Log.line("mail to {person.name} was refused: {e}")
      :sent
    }
    :retry(e) | :busy(e) | :outcome_unknown(e) => {
      if not tasks.is_canceled() { Log.line("mail to {person.name} will be tried again: {e}") }
      :postponed(e.wait())
    }
  }
}

// The Message-ID has the letter's code, so that a reply or a bounce can be matched by it.
fn message(from: Person, to: Person, draft: Draft, code: Str) -> smtp.Mail {
  (_, some(domain)) = from.email.cut_last('@') else panic("an Email has a domain")
  smtp.Mail {
    sender: mailbox(from),
    to: [mailbox(to)],
    subject: draft.subject,
    text: draft.body,
    message_id: "{code}@{domain}",
  }
}

fn mailbox(person: Person) -> smtp.Mailbox {
  address = smtp.Address.parse(person.email) else panic("an Email can be parsed")
  smtp.Mailbox { name: person.name, address }
}
