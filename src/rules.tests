import ./game { Packet }
import ./guest { Guest, Offer }
import ./story { Story }

// Tries a change on a game whose first stage has gone out.
fn allows(change: fn(edit Game, Moment)) -> Bool {
  var story = Story(7)
  story.say("Ann Ben Cleo Dev Eve Finn Gus", :yes)
  story.wait(24h)
  var after = copy story.game
  change(edit after, story.now)
  are_kept(story.game, after, story.now)
}

fn allows_packet(guest: Size, role: Str, clue: Str) -> Bool {
  allows((game, now) => game.write_packet(guest, Packet { role, clues: [clue] }, now))
}

test "a packet needs the right guest, a plausible clue and its stage" {
  expect allows_packet(0, "lady", "empty-bed")
  expect not allows_packet(6, "lady", "empty-bed")
  expect not allows_packet(0, "lady", "lullaby")
  expect not allows_packet(0, "lady", "spare-key")
}

test "knowledge can't be lost, or left unrecorded" {
  expect not allows((game, _) => game.guests[5] = Guest.new("Finn"))
  expect not allows((game, _) => game.letters.truncate(3))
  expect not allows((game, now) => {
    game.write(:guest(0), :packet(Packet { role: "lady", clues: ["empty-bed"] }), now)
  })
}

test "only the culprit may know enough, and there's one of each role" {
  expect allows((game, _) => game.guests[1].learn(game.mystery.clues.map(clue => clue.id)))
  expect not allows((game, _) => game.guests[0].learn(game.mystery.clues.map(clue => clue.id)))
  expect not allows((game, _) => game.mystery.culprit = "lady")
  expect not allows((game, _) => game.guests[6].make_offer(Offer { role: "lady", letter: 0 }))
}
