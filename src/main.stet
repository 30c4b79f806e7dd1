import cli
import io
import ./folder { Mistake }
import ./rehearsal

// Casts the mystery night that's described in this folder.
data Options { command: Command }

type Command =
  | check  // find mistakes, and show which absences the mystery survives

Options is cli.Cli { command as "COMMAND" }

table Exit  | code: u8 {
  fine      | 0
  not_ready | 1
  mistake   | 2
  trouble   | 3
}

fn check() -> Exit {
  mystery = folder.read_mystery()
  result = rehearsal.rehearse(mystery)
  io.write_stdout(result.report)

  // A mystery can be checked before there's a party.
  if io.exists("party.json") {
    party = folder.read_party(mystery)
    io.write_stdout("{party.guests.size.with_noun("guest", "guests")} for {party.evening_text()}\n")
  }

  if result.works_with_full_cast { :fine } else { :not_ready }
}

fn perform(command: Command) -> Exit {
  match command {
    :check => check()
  }
}

fn complain(exit: Exit, message: Str) -> Exit {
  io.print_error("mystery-night: {message}")
  exit
}

fn main() -> u8 {
  options = cli.read<Options>("mystery-night") catch e { return cli.report(e) }
  exit = perform(options.command) catch e {
    match e {
      Mistake(mistake) => complain(:mistake, mistake.message)
      io.Error(cause) =>
        complain(if cause.reason is :missing { :mistake } else { :trouble }, "{cause}")
    }
  }

  exit.code
}
