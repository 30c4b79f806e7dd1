// These tests run the real main on a simulated machine.
import server/scenarios { CommandResult, remove_file, run_command, write_file }
import ./samples { marrow_json }

with scenarios

fn with_night(scene: fn()) {
  scenarios.run(main, autostart: false, files: [("mystery.json", marrow_json)], scene)
}

fn refusal(message: Str) -> CommandResult {
  CommandResult { exit_code: 2, stderr: "mystery-night: {message}\n" }
}

test "check rehearses the mystery, or says what's wrong with it" {
  with_night(() => {
    checked = run_command("check")
    expect checked.exit_code == 0 and checked.stdout.contains("With every role: solvable")

    write_file("mystery.json", marrow_json.replace(`"culprit": "vicar"`, `"culprit": "cat"`))
    expect run_command("check")
      == refusal("mystery.json can't be used:\n  - the culprit, cat, has to be an essential role")

    write_file("mystery.json", marrow_json.replace(`"stage": 2`, `"stage": 0`))
    expect run_command("check") == refusal(`mystery.json: "clues[4].stage": must be at least 1`)

    remove_file("mystery.json")
    expect run_command("check") == refusal(`"mystery.json": no such file or folder`)
  })
}
