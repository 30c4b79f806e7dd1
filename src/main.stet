import cli
import io
import ./folder { Mistake }
import ./game { Answer, Game, Reply }
import ./guide
import ./inbox
import ./night
import ./party { is_same_name }
import ./post
import ./rehearsal
import ./status
import ./store

// A game is only saved by the function that checks the rules first, and nothing else is ever
// written.
claim never uses store.save except [store.check_and_save]
claim never uses files except [files.read, store.save, io.lock, io.make_private_folders]

// Only one function sends mail, and only from a game that was read from the disk or saved to it.
claim never uses network except [post.send_next]

claim before post.send_next(_, sent, _) {
  (any store.current() returned game { identical(game, sent) })
    or (any night.look() returned game { identical(game, sent) })
}

// Casts the mystery night that's described in this folder.
data Options { command: Command }

type Command =
  | check  // find mistakes, and show which absences the mystery survives
  | run(Run)  // send the mail and read the replies, until the evening
  | status  // show where each guest stands
  | guide  // print the cast and the host's guide, or what's missing
  | reply(guest: Text, answer: Answer)  // record a yes, no or pass that came some other way
  | peeked(guest: Text)  // record that a guest has seen the culprit's packet

data Run {
  once: Bool,  // do only what is due now
}

Options is cli.Cli { command as "COMMAND" }

table Exit  | code: u8 {
  fine      | 0
  not_ready | 1
  mistake   | 2
  trouble   | 3
}

fn check() -> Exit {
  mystery = folder.read_mystery()
  result = rehearsal.rehearse(mystery)
  io.write_stdout(result.report)

  // A mystery can be checked before there's a party.
  if io.exists("party.json") {
    party = folder.read_party(mystery)
    io.write_stdout("{party.guests.size.with_noun("guest", "guests")} for {party.evening_text()}\n")
  }

  if result.works_with_full_cast { :fine } else { :not_ready }
}

fn run(options: Run) -> Exit {
  mystery = folder.read_mystery()
  party = folder.read_party(mystery)
  relay = post.relay()
  _reserved = store.reserve()
  store.begin(mystery, party)

  if not options.once { night.run_until_evening(relay) }
  game = night.catch_up(relay)
  exit = print_report(game)
  if game.letters.any(letter => letter.delivery is :waiting) {
    return complain(:trouble, "some mail couldn't be sent: run again to retry it")
  }

  exit
}

fn print_report(game: Game) -> Exit {
  io.write_stdout(guide.report(game, game.last_report()))
  if game.last_report() is :ready(_) { :fine } else { :not_ready }
}

fn print_status() -> Exit {
  io.write_stdout(status.overview(night.preview()))
  :fine
}

// The answer is about the role that the guest is offered, or else the one that they have.
fn reply(name: Str, answer: Answer) -> Exit {
  record(name, (game, guest, now) => {
    game.hear(Reply { guest, answer, about: game.guests[guest].hoped_role(), at: now }, now)
  })
}

// Saves news about a guest. A run sends whatever mail follows from it.
fn record(name: Str, apply: fn(edit Game, Size, Moment)) -> Exit {
  guest = store.current().guests.find_where(each => is_same_name(each.name, name))
    else fail Mistake { message: "no guest is called {name}" }
  after = store.change((game, now) => {
    inbox.read_into(edit game, now)
    apply(edit game, guest, now)
  })

  io.write_stdout("{after.guests[guest].name} {status.standing(after, after.guests[guest])}.\n")
  :fine
}

fn perform(command: Command) -> Exit {
  match command {
    :check => check()
    :run(options) => run(options)
    :status => print_status()
    :guide => print_report(night.preview())
    :reply(name, answer) => reply(name, answer)
    :peeked(name) => record(name, (game, guest, now) => game.mark_peeked(guest, now))
  }
}

fn complain(exit: Exit, message: Str) -> Exit {
  io.print_error("mystery-night: {message}")
  exit
}

fn main() -> u8 {
  options = cli.read<Options>("mystery-night") catch e { return cli.report(e) }
  exit = perform(options.command) catch e {
    match e {
      Mistake(mistake) => complain(:mistake, mistake.message)
      io.Error(cause) =>
        complain(if cause.reason is :missing { :mistake } else { :trouble }, "{cause}")
    }
  }

  exit.code
}
