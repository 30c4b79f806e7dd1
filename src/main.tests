// These tests run the real main on a simulated machine.
import tasks
import server/scenarios {
  Checkpoint, CommandResult, OutgoingCall, check_all_or_nothing, check_concurrent, checkpoint,
  mail_relay_address, remove_file, run_command, power_loss, set_peer, start_command, wait,
  write_file,
}
import ./samples { family_json, marrow_json }

with scenarios

// A scene begins on 2027-03-01 at 09:00 UTC. The first stage has begun, the second begins at 10:00,
// the last call is at 11:00 and the evening is at noon.
fn party_json() -> List<u8> {
  family_json
    .replace("2037-10-31T19:00:00+01:00", "2027-03-01T12:00:00Z")
    .replace("2027-01-05T09:00:00+01:00", "2027-03-01T10:00:00Z")
}

fn with_night(scene: fn()) {
  party = party_json()
  files: [(Str, [u8])] = [("mystery.json", marrow_json), ("party.json", party)]
  settings: [Str] = ["SMTP={mail_relay_address("smtp")}"]
  scenarios.run(main, autostart: false, settings: settings, files: files, scene)
}

fn mail(since: Checkpoint, name: Str) -> List<OutgoingCall> {
  since.outgoing_calls("MAIL {name}@example.com")
}

// Each of these guests replies to the latest letter that they were sent.
fn write_back(since: Checkpoint, names: Str, answer: Str) {
  for name in names.words() {
    letters = mail(since, name)
    subject = letters.last()?.header("subject") else panic("{name} has had no mail")
    write_file(
      "inbox/new/{name}-{letters.size}",
      "From: {name}@example.com\nSubject: Re: {subject}\n\n{answer}\n",
    )
  }
}

fn was_told(since: Checkpoint, name: Str, text: Str) -> Bool {
  mail(since, name).any(letter => letter.body.contains(text))
}

fn refusal(message: Str) -> CommandResult {
  CommandResult { exit_code: 2, stderr: "mystery-night: {message}\n" }
}

test "check rehearses the mystery, or says what's wrong with it" {
  with_night(() => {
    checked = run_command("check")
    expect checked.exit_code == 0 and checked.stdout.contains("With every role: solvable")

    write_file("mystery.json", marrow_json.replace(`"culprit": "vicar"`, `"culprit": "cat"`))
    expect run_command("check")
      == refusal("mystery.json can't be used:\n  - the culprit, cat, has to be an essential role")

    write_file("mystery.json", marrow_json.replace(`"stage": 2`, `"stage": 0`))
    expect run_command("check") == refusal(`mystery.json: "clues[4].stage": must be at least 1`)

    remove_file("mystery.json")
    expect run_command("check") == refusal(`"mystery.json": no such file or folder`)
  })
}

test "check reads the party too, if there is one" {
  with_night(() => {
    expect run_command("check").stdout.ends_with("7 guests for Monday 1 March 2027 at 12:00\n")

    write_file("party.json", family_json.replace("ann@example.com", "ann"))
    checked = run_command("check")
    expect checked.exit_code == 2 and checked.stderr.contains("isn't an email address")

    remove_file("party.json")
    expect run_command("check").exit_code == 0
  })
}

test "the invitations go out together, and only once" {
  with_night(() => {
    since = checkpoint()
    set_peer("smtp", :slow(5s))
    process = start_command("run --once")
    expect process.wait_for_exit(9s) == 1
    expect run_command("run --once").stdout.contains("not ready yet")
    expect since.outgoing_calls("MAIL").size == 7
    expect mail(since, "ben") is [letter] and letter.body.contains("Will you play Reverend Plum?")
  })
}

test "mail that couldn't be sent is kept, and tried again" {
  with_night(() => {
    set_peer("smtp", :down)
    expect run_command("run --once").exit_code == 3

    process = start_command("run")
    wait(1m)
    since = checkpoint()
    set_peer("smtp", :ok)
    wait(6m)
    expect since.outgoing_calls("MAIL").size == 7
    expect run_command("run --once") == refusal("it's already running in this folder")
    process.signal(:kill)
  })
}

test "if nobody answers, the host is told what can't be deduced" {
  with_night(() => {
    since = checkpoint()
    process = start_command("run")
    expect process.wait_for_exit(181m) == 1
    expect process.stdout().contains("Can't deduce vicar-did-it")
    expect mail(since, "rose") is [letter] and letter.body.contains("Can't deduce vicar-did-it")
  })
}

test "a damaged save is never replaced" {
  with_night(() => {
    _ = run_command("run --once")
    write_file("progress/game.json", "[")
    result = run_command("run --once")
    expect result.exit_code == 2 and result.stderr.contains("progress/game.json is damaged")
  })
}

test "a whole night, in which the culprit drops out and comes back" {
  with_night(() => {
    since = checkpoint()
    process = start_command("run")
    wait(1m)
    write_back(since, "ann ben cleo dev eve finn gus", "Yes please")
    wait(1m)
    expect was_told(since, "ben", "You are the culprit")
    expect not was_told(since, "ann", "greenhouse key")

    write_back(since, "ben finn", "No, sorry")
    wait(1m)
    write_back(since, "gus ben", "YES")
    wait(1h)
    expect was_told(since, "gus", "You are the culprit") and was_told(since, "ben", "only watch")
    expect was_told(since, "ann", "greenhouse key") and was_told(since, "ann", "bed was empty")
    expect mail(since, "rose") is [report] and report.body.contains("Gus as Reverend Plum")

    expect process.wait_for_exit(2h) == 0
    expect process.stdout().contains("The culprit is Reverend Plum, played by Gus.")
  })
}

test "replies that came while it wasn't running count, and only once" {
  with_night(() => {
    since = checkpoint()
    _ = run_command("run --once")
    write_back(since, "ann ben cleo dev", "yes")
    write_file("inbox/tmp/half-written", "From: eve@example.com\n\nno")
    wait(125m)  // After the last call, the silent guests aren't waited for.
    expect run_command("run --once").exit_code == 0

    later = checkpoint()
    expect run_command("run --once").exit_code == 0
    expect later.outgoing_calls("MAIL").is_empty() and mail(since, "rose").size == 1
  })
}

test "whatever fails, a guest who may have had the culprit's packet gets no other role" {
  set_time_limit(120s)
  with_night(() => {
    since = checkpoint()
    _ = run_command("run --once")
    write_back(since, "ben", "yes")
    _ = simulate(() => run_command("run --once"))
    power_loss()

    // With the other roles free, Ben would be offered one if the packet had been forgotten.
    write_back(since, "ann cleo gus", "no")
    write_back(since, "ben", "pass")
    had_packet = was_told(since, "ben", "You are the culprit")
    expect run_command("run --once").exit_code == 1
    if had_packet {
      expect not was_told(since, "ben", "Will you play Lady Pomfret")
    }
  })
}

test "whatever fails, a second run finishes the job, and a second copy has the same id" {
  set_time_limit(120s)
  with_night(() => {
    since = checkpoint()
    _ = run_command("run --once")
    write_back(since, "ann ben cleo dev", "yes")
    wait(125m)  // After the last call, the silent guests aren't waited for.
    _ = simulate(() => run_command("run --once"))
    expect run_command("run --once").exit_code == 0
    expect was_told(since, "rose", "Ben as Reverend Plum")
    for name in ["ann", "ben", "cleo", "dev"] {
      packets = mail(since, name).filter(letter => letter.body.contains("Your secret"))
      expect Set.of(packets.map(letter => letter.header("message-id"))).size == 1
    }
  })
}

test "the host can record answers, and see where everyone stands" {
  with_night(() => {
    expect run_command("status") == refusal("nobody has been invited yet: start with `run`")
    _ = run_command("run --once")
    expect run_command("reply ann yes") == CommandResult { stdout: "Ann plays Lady Pomfret.\n" }
    expect run_command("reply Ben no").stdout == "Ben isn't coming.\n"
    expect run_command("reply Dev pass").stdout == "Dev is coming as a detective.\n"
    expect run_command("reply Zed no") == refusal("no guest is called Zed")
    expect run_command("reply Ann maybe").exit_code == 2
    _ = run_command("run --once")
    expect run_command("status").stdout == """
      The Vanishing of the Golden Marrow: not ready yet
      Ann   plays Lady Pomfret                                      0 clues
      Ben   isn't coming                                            0 clues
      Cleo  hasn't answered, and is offered Old Trowel              0 clues
      Dev   is coming as a detective, and is offered Reverend Plum  0 clues
      Eve   hasn't answered, and is offered Bertie Pomfret          0 clues
      Finn  hasn't answered, and is offered Constable Dibble        0 clues
      Gus   hasn't answered, and is offered Mrs. Crumble            0 clues

      """
  })
}

test "the guide is withheld as soon as a drop-out is in the inbox" {
  with_night(() => {
    since = checkpoint()
    _ = run_command("run --once")
    write_back(since, "ann ben cleo dev eve finn", "yes")
    wait(61m)
    _ = run_command("run --once")
    expect run_command("guide").exit_code == 0

    write_back(since, "ben", "no")
    result = run_command("guide")
    expect result.exit_code == 1 and not result.stdout.contains("THE CAST")
  })
}

test "a guest who peeked loses their role, and isn't offered it again" {
  with_night(() => {
    since = checkpoint()
    _ = run_command("run --once")
    write_back(since, "ann ben", "yes")
    expect run_command("peeked Ann").stdout == "Ann can only watch.\n"
    _ = run_command("run --once")
    expect run_command("reply Ann yes").stdout == "Ann can only watch.\n"
    expect was_told(since, "gus", "Will you play Lady Pomfret?")
  })
}

test "answers that are recorded together, during a run, all count" {
  with_night(() => {
    since = checkpoint()
    process = start_command("run")
    wait(1m)
    write_back(since, "eve finn", "yes")
    _ = simulate(only: [], () => {
      tasks.map(["Ann", "Ben", "Cleo", "Dev"], name => run_command("reply {name} yes"))
    })

    wait(1m)
    expect run_command("status").stdout.count("plays") == 6
    expect since.outgoing_calls("MAIL").count(letter => letter.body.contains("Your secret")) == 6
    process.signal(:kill)
  })
}

test "two commands at once act as if one ran after the other" {
  with_night(() => {
    _ = run_command("run --once")
    check_concurrent("reply Ann yes", each("reply Ben no", "peeked Ann"), reads: ["status"])
  })
}

test "whatever fails, a guest's news is saved whole or not at all" {
  with_night(() => {
    _ = run_command("run --once")
    check_all_or_nothing("peeked Ann", reads: ["status"])
  })
}

test "a run takes up edits to the files, or refuses them" {
  with_night(() => {
    _ = run_command("run --once")
    since = checkpoint()
    write_file("party.json", party_json().replace("ben@", "benny@"))
    _ = run_command("run --once")
    expect since.outgoing_calls("MAIL").size == 1 and was_told(since, "benny", "Reverend Plum")

    write_file("party.json", party_json().replace("ben@", "benny@").replace("gus@", "ben@"))
    expect run_command("run --once")
      == refusal("your edits can't be used:\n  - ben@example.com was Ben's, so Gus can't use it")
  })
}

test "a guide that's still waiting to be sent isn't sent after a drop-out" {
  with_night(() => {
    since = checkpoint()
    _ = run_command("run --once")
    write_back(since, "ann ben cleo dev eve finn", "yes")
    wait(61m)
    _ = run_command("run --once")

    // A change to the cast makes a new guide, which the relay is too busy to take.
    set_peer("smtp", :down)
    later = checkpoint()
    process = start_command("run")
    _ = run_command("reply Gus yes")
    wait(each(20s, 28s, 36s, 44s))
    _ = run_command("reply Ben no")
    set_peer("smtp", :ok)
    wait(6m)
    expect mail(later, "rose") is [report] and report.body.contains("not ready yet")
    process.signal(:kill)
  })
}
