// These tests run the real main on a simulated machine.
import server/scenarios { CommandResult, remove_file, run_command, write_file }
import ./samples { family_json, marrow_json }

with scenarios

fn with_night(scene: fn()) {
  files: [(Str, [u8])] = [("mystery.json", marrow_json), ("party.json", family_json)]
  scenarios.run(main, autostart: false, files: files, scene)
}

fn refusal(message: Str) -> CommandResult {
  CommandResult { exit_code: 2, stderr: "mystery-night: {message}\n" }
}

test "check rehearses the mystery, or says what's wrong with it" {
  with_night(() => {
    checked = run_command("check")
    expect checked.exit_code == 0 and checked.stdout.contains("With every role: solvable")

    write_file("mystery.json", marrow_json.replace(`"culprit": "vicar"`, `"culprit": "cat"`))
    expect run_command("check")
      == refusal("mystery.json can't be used:\n  - the culprit, cat, has to be an essential role")

    write_file("mystery.json", marrow_json.replace(`"stage": 2`, `"stage": 0`))
    expect run_command("check") == refusal(`mystery.json: "clues[4].stage": must be at least 1`)

    remove_file("mystery.json")
    expect run_command("check") == refusal(`"mystery.json": no such file or folder`)
  })
}

test "check reads the party too, if there is one" {
  with_night(() => {
    expect run_command("check").stdout.ends_with("7 guests for Saturday 31 October 2037 at 19:00\n")

    write_file("party.json", family_json.replace("ann@example.com", "ann"))
    checked = run_command("check")
    expect checked.exit_code == 2 and checked.stderr.contains("isn't an email address")

    remove_file("party.json")
    expect run_command("check").exit_code == 0
  })
}
