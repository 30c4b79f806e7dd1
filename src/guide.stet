// What the host is told: the cast and their guide to the evening, or why there's no game.
import ./game { Game, Player, Verdict }
import ./mystery { Deduction }
import ./wording

pub fn headline(verdict: Verdict) -> Str {
  match verdict {
    :ready(_) => "ready to play"
    :waiting => "not ready yet"
    :stuck(_) => "can't be played as things stand"
  }
}

pub fn report(game: Game, verdict: Verdict) -> Text {
  body = match verdict {
    :ready(players) => "{cast_list(game, players)}\n{host_guide(game, players)}"
    :waiting => "Replies or packets are still to come. Any earlier guide is out of date.\n"
    :stuck(reasons) => wording.bullets(reasons)
  }

  "{game.mystery.title}: {headline(verdict)}\n{game.party.evening_text()}\n\n{body}"
}

// Spectators are left out, since everyone would know why a former character can only watch.
fn cast_list(game: Game, players: [Player]) -> Text {
  lines = players.map(player => match player.role {
    some(role) => "{player.name} as {game.mystery.role(role).name}"
    none => "{player.name} as a detective"
  })

  "THE CAST (safe to share)\n{wording.bullets(lines)}"
}

fn host_guide(game: Game, players: [Player]) -> Text {
  mystery = game.mystery
  facts = mystery.facts_from(Set.of(players.flat_map(player => player.clues)))
  culprit = players.first_where(player => player.role == mystery.culprit)
    else panic("a ready game has a culprit")
  var text = "THE HOST'S GUIDE (for your eyes only)\n\nTo open, read out:\n  {mystery.premise}\n"
  text.add("\nThe culprit is {mystery.role(mystery.culprit).name}, played by {culprit.name}.\n")

  text.add("\nIf they get stuck, lead them through these steps.\n")
  for at, step in mystery.deductions.filter(deduction => facts.has(deduction.id)) {
    text.add("  {at + 1}. {step.text}\n")
    for premise in shortest_way(step, facts) { text.add("     - {hint(game, players, premise)}\n") }
  }

  text.add("\nWho knows what:\n")
  for player in players {
    if player.role is none and player.clues.is_empty() { continue }
    text.add("  {player.name}\n")
    if player.role is some(role) { text.add("     - Secret: {mystery.role(role).secret}\n") }
    for clue in player.clues { text.add("     - {mystery.clue(clue).text}\n") }
  }

  spectators = game.guests.filter(guest => guest.place() is :spectator).map(guest => guest.name)
  if not spectators.is_empty() {
    text.add("\nOnly watching, having seen the culprit's packet:\n{wording.bullets(spectators)}")
  }

  text
}

fn shortest_way(step: Deduction, facts: Set<Text>) -> List<Text> {
  ways = step.from.filter(way => way.all(premise => facts.has(premise)))
  ways.min_by(way => way.size) else panic("a deduction that was reached has a way")
}

fn hint(game: Game, players: [Player], premise: Str) -> Text {
  if game.mystery.deductions.first_where(step => step.id == premise) is some(earlier) {
    return "Recall: {earlier.text}"
  }

  holders = players.filter(player => player.clues.has(premise)).map(player => player.name)
  "Ask {wording.list(holders, "or")}: {game.mystery.clue(premise).text}"
}
