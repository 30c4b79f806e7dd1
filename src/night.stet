// Runs a game night. One task keeps the game up to date, and each person has a courier of their
// own, so that a slow mailbox holds up nobody else.
import backoff
import io
import tasks
import server/mail { Relay }
import ./game { Game, Recipient }
import ./inbox
import ./post { Round }
import ./steward
import ./store

const look_every = 10s
const letters_waiting = tasks.Notify.new()
const letter_sent = tasks.Notify.new()

// Does what is due now, and returns when no more mail can be sent.
pub fn catch_up(relay: Relay) -> Game {
  var recipients = everyone(store.current())
  loop {
    game = look()
    rounds = tasks.map(recipients, to => send_next(relay, to))
    if not rounds.has(:sent) { return game }
    recipients = not_postponed(recipients, rounds)
  }
}

// Returns when the evening begins.
pub fn run_until_evening(relay: Relay) {
  recipients = everyone(look())
  _ = tasks.all(
    () => {
      keep_watch()
      tasks.cancel_siblings()
    },
    () => tasks.each_index(recipients.size, at => {
      carry_letters(relay, recipients[at]) catch io.Error { reason: :canceled, .. } {}
    }),
  )
}

// The game as the next look will leave it. Nothing is saved or sent.
pub fn preview() -> Game {
  var game = store.current()
  update(edit game, Clock.now())
  game
}

// Replies come first, so that no offer lapses and no packet leaves in spite of one that has
// arrived.
fn update(edit game: Game, now: Moment) {
  inbox.read_into(edit game, now)
  steward.advance(edit game, now)
}

fn look() -> Game { store.change(skips_unchanged: true, update) }

// A report may have waited a while, so the game is judged again just before one leaves.
fn send_next(relay: Relay, to: Recipient) -> Round {
  post.send_next(relay, if to is :host { look() } else { store.current() }, to)
}

fn keep_watch() {
  var is_over = false
  while not is_over {
    is_over = letter_sent.watch(watch => {
      game = look()
      if game.letters.any(letter => letter.delivery is :waiting) { letters_waiting.wake_all() }
      Clock.now() >= game.party.starts_at() or watch.wait(look_every) is :canceled
    })
  }
}

fn carry_letters(relay: Relay, to: Recipient) {
  var failures = 0
  while not tasks.is_canceled() {
    letters_waiting.watch(watch => match send_next(relay, to) {
      :nothing_to_send => _ = watch.wait()
      :sent => {
        failures = 0
        letter_sent.wake_all()
      }
      :postponed(at_least) => {
        failures += 1
        _ = tasks.sleep(max(at_least, backoff.delay_after(failures, 15s, 5m)))
      }
    })
  }
}

fn everyone(game: Game) -> List<Recipient> {
  List.filled_by(game.guests.size, at => Recipient.guest(at)) + [Recipient.host]
}

fn not_postponed(recipients: [Recipient], rounds: [Round]) -> List<Recipient> {
  var rest = List<Recipient>()
  for at, round in rounds {
    if round is not :postponed(_) { rest.push(recipients[at]) }
  }

  rest
}
