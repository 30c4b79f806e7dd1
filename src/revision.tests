import ./party { Person }
import ./story { Story }

// The first stage has gone out, and Finn isn't coming.
fn begun() -> Story {
  var story = Story(6)
  story.say("Ann Ben Cleo Dev Eve", :yes)
  story.say("Finn", :no)
  story.wait(24h)
  story
}

// Returns the conflicts, and takes up the edit if there are none.
fn Story.edit_files(edit self, change: fn(edit Mystery, edit Party)) -> List<Text> {
  var mystery = copy @game.mystery, party = copy @game.party
  change(edit mystery, edit party)
  found = conflicts(@game, mystery, party)
  if found.is_empty() {
    revise(edit @game, mystery, party, @now)
    @wait(0s)
  }

  found
}

fn conflicts_of(change: fn(edit Mystery, edit Party)) -> List<Text> {
  var story = begun()
  story.edit_files(change)
}

test "listing the guests in another order changes nothing" {
  var story = begun()
  expect story.edit_files((_, party) => party.guests.reverse()).is_empty()
  expect story == begun()
}

test "a new guest is invited to a vacant role" {
  var story = begun()
  hal = Person { name: "Hal", email: "hal@example.com" }
  _ = story.edit_files((_, party) => party.guests.insert(0, hal))
  expect story.mail_for("Hal") == [:invitation("constable")]
}

test "a guest with a new address keeps their role, and is sent their clues again" {
  var story = begun()
  _ = story.edit_files((_, party) => party.guests[1].email = "benny@example.com")
  expect story.mail_for("Ben") is [:confirmation(:plays("vicar")), :packet(packet)]
    and packet.clues == ["large-pot"]

  again = Person { name: "Hal", email: "BEN@example.com" }
  expect story.edit_files((_, party) => party.guests.push(again))
    == ["BEN@example.com was Ben's, so Hal can't use it"]
}

test "everyone is told of a new date" {
  var story = begun()
  _ = story.edit_files((_, party) => party.evening = "2037-11-07T19:00:00+01:00")
  expect story.mail_for("Ann").last() == :confirmation(:plays("lady"))
  expect story.mail_for("Finn").last() == :invitation("constable")
}

test "an edit can't go back on what has been sent" {
  expect conflicts_of((m, _) => m.culprit = "lady") == ["the culprit can't change"]
  expect conflicts_of((m, _) => m.roles.truncate(5)) == ["the role constable can't be removed"]
  expect conflicts_of((m, _) => m.clues.truncate(7)).is_empty()
  expect conflicts_of((m, _) => m.clues[3].id = "pot")
    == ["the clue large-pot has been sent, so it can't be removed"]
  expect conflicts_of((m, _) => m.deductions[3].from = [["lullaby"]])
    == ["Cleo could solve it alone, with the clues that they've been sent"]
  expect conflicts_of((_, p) => p.host.name = "Rose")[0] == "the host's name can't change"
  expect conflicts_of((_, p) => p.guests[1].name = "Benny") == [
    "Ben can't be renamed or removed, but you can record a no for them",
    "ben@example.com was Ben's, so Benny can't use it",
  ]
}
