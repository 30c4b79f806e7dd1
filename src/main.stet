import cli
import codec
import io
import ./folder { Mistake }
import ./game { Game }
import ./guide
import ./night
import ./post
import ./rehearsal
import ./store

// Casts the mystery night that's described in this folder.
data Options { command: Command }

type Command =
  | check     // find mistakes, and show which absences the mystery survives
  | run(Run)  // send the mail and read the replies, until the evening

data Run {
  once: Bool,  // do only what is due now
}

Options is cli.Cli { command as "COMMAND" }

table Exit  | code: u8 {
  fine      | 0
  not_ready | 1
  mistake   | 2
  trouble   | 3
}

fn check() -> Exit {
  mystery = folder.read_mystery()
  result = rehearsal.rehearse(mystery)
  io.write_stdout(result.report)

  // A mystery can be checked before there's a party.
  if io.exists("party.json") {
    party = folder.read_party(mystery)
    io.write_stdout("{party.guests.size.with_noun("guest", "guests")} for {party.evening_text()}\n")
  }

  if result.works_with_full_cast { :fine } else { :not_ready }
}

fn run(options: Run) -> Exit {
  mystery = folder.read_mystery()
  party = folder.read_party(mystery)
  relay = post.relay()
  _reserved = store.reserve()
  store.begin(Game.new(mystery, party, codec.hex(Random.bytes(16))))

  if not options.once { night.run_until_evening(relay) }
  game = night.catch_up(relay)
  io.write_stdout(guide.report(game, game.last_report()))
  if game.letters.any(letter => letter.delivery is :waiting) {
    return complain(:trouble, "some mail couldn't be sent: run again to retry it")
  }

  if game.last_report() is :ready(_) { :fine } else { :not_ready }
}

fn perform(command: Command) -> Exit {
  match command {
    :check => check()
    :run(options) => run(options)
  }
}

fn complain(exit: Exit, message: Str) -> Exit {
  io.print_error("mystery-night: {message}")
  exit
}

fn main() -> u8 {
  options = cli.read<Options>("mystery-night") catch e { return cli.report(e) }
  exit = perform(options.command) catch e {
    match e {
      Mistake(mistake) => complain(:mistake, mistake.message)
      io.Error(cause) =>
        complain(if cause.reason is :missing { :mistake } else { :trouble }, "{cause}")
    }
  }

  exit.code
}
