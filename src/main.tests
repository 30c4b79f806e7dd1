// These tests run the real main on a simulated machine.
import server/scenarios {
  Checkpoint, CommandResult, OutgoingCall, checkpoint, mail_relay_address, remove_file, run_command,
  set_peer, start_command, wait, write_file,
}
import ./samples { family_json, marrow_json }

with scenarios

// A scene begins on 2027-03-01 at 09:00 UTC. The first stage has begun, the second begins at 10:00,
// the last call is at 11:00 and the evening is at noon.
fn party_json() -> List<u8> {
  family_json
    .replace("2037-10-31T19:00:00+01:00", "2027-03-01T12:00:00Z")
    .replace("2027-01-05T09:00:00+01:00", "2027-03-01T10:00:00Z")
}

fn with_night(scene: fn()) {
  party = party_json()
  files: [(Str, [u8])] = [("mystery.json", marrow_json), ("party.json", party)]
  settings: [Str] = ["SMTP={mail_relay_address("smtp")}"]
  scenarios.run(main, autostart: false, settings: settings, files: files, scene)
}

fn mail(since: Checkpoint, name: Str) -> List<OutgoingCall> {
  since.outgoing_calls("MAIL {name}@example.com")
}

fn refusal(message: Str) -> CommandResult {
  CommandResult { exit_code: 2, stderr: "mystery-night: {message}\n" }
}

test "check rehearses the mystery, or says what's wrong with it" {
  with_night(() => {
    checked = run_command("check")
    expect checked.exit_code == 0 and checked.stdout.contains("With every role: solvable")

    write_file("mystery.json", marrow_json.replace(`"culprit": "vicar"`, `"culprit": "cat"`))
    expect run_command("check")
      == refusal("mystery.json can't be used:\n  - the culprit, cat, has to be an essential role")

    write_file("mystery.json", marrow_json.replace(`"stage": 2`, `"stage": 0`))
    expect run_command("check") == refusal(`mystery.json: "clues[4].stage": must be at least 1`)

    remove_file("mystery.json")
    expect run_command("check") == refusal(`"mystery.json": no such file or folder`)
  })
}

test "check reads the party too, if there is one" {
  with_night(() => {
    expect run_command("check").stdout.ends_with("7 guests for Monday 1 March 2027 at 12:00\n")

    write_file("party.json", family_json.replace("ann@example.com", "ann"))
    checked = run_command("check")
    expect checked.exit_code == 2 and checked.stderr.contains("isn't an email address")

    remove_file("party.json")
    expect run_command("check").exit_code == 0
  })
}

test "the invitations go out together, and only once" {
  with_night(() => {
    since = checkpoint()
    set_peer("smtp", :slow(5s))
    process = start_command("run --once")
    expect process.wait_for_exit(9s) == 1
    expect run_command("run --once").stdout.contains("not ready yet")
    expect since.outgoing_calls("MAIL").size == 7
    expect mail(since, "ben") is [letter] and letter.body.contains("Will you play Reverend Plum?")
  })
}

test "mail that couldn't be sent is kept, and tried again" {
  with_night(() => {
    set_peer("smtp", :down)
    expect run_command("run --once").exit_code == 3

    process = start_command("run")
    wait(1m)
    since = checkpoint()
    set_peer("smtp", :ok)
    wait(6m)
    expect since.outgoing_calls("MAIL").size == 7
    expect run_command("run --once") == refusal("it's already running in this folder")
    process.signal(:kill)
  })
}

test "if nobody answers, the host is told what can't be deduced" {
  with_night(() => {
    since = checkpoint()
    process = start_command("run")
    expect process.wait_for_exit(181m) == 1
    expect process.stdout().contains("Can't deduce vicar-did-it")
    expect mail(since, "rose") is [letter] and letter.body.contains("Can't deduce vicar-did-it")
  })
}

test "a damaged save is never replaced" {
  with_night(() => {
    _ = run_command("run --once")
    write_file("progress/game.json", "[")
    result = run_command("run --once")
    expect result.exit_code == 2 and result.stderr.contains("progress/game.json is damaged")
  })
}
