import ./story { Story }

const everyone = "Ann Ben Cleo Dev Eve Finn"

test "clues go out stage by stage" {
  var story = Story(6)
  story.say(everyone, :yes)
  expect story.packets_for("Finn") == ""

  story.wait(24h)
  expect story.packets_for("Finn") == "constable(empty-bed unbroken-lock)"
  expect story.packets_for("Ann") == "lady()"

  story.wait(96h)
  expect story.packets_for("Finn") == "constable(empty-bed unbroken-lock) constable(wheel-track)"
  expect story.packets_for("Ben") == "vicar(large-pot)"
}

test "a clue waits for a guest who hasn't answered, and moves when their time is up" {
  var story = Story(6)
  story.say("Ann Ben Cleo Dev Eve", :yes)
  story.wait(24h)
  expect story.packets_for("Finn") == "" and story.packets_for("Ann") == "lady()"

  story.wait(24h)
  expect story.packets_for("Ann") == "lady() lady(empty-bed)"
}

test "a guest who drops out still knows their clues, which are dealt again with the unsent ones" {
  var story = Story(6)
  story.say(everyone, :yes)
  story.wait(24h)
  story.say("Finn Dev", :no)
  story.wait(96h)
  expect story.guest("Finn").known.keys() == ["empty-bed", "unbroken-lock"]
  expect story.packets_for("Cleo") == "gardener(lullaby) gardener(unbroken-lock)"
  expect story.packets_for("Eve") == "nephew() nephew(card-game silent-bells)"
}

test "a promoted guest keeps their clues, so those aren't dealt again" {
  var story = Story(6)
  story.say(everyone, :yes)
  story.wait(24h)
  story.say("Cleo", :no)
  story.say("Finn", :yes)
  expect story.packets_for("Finn") == "constable(empty-bed unbroken-lock) gardener(lullaby)"
  expect story.packets_for("Ann") == "lady()"
}

test "a culprit who drops out and comes back is never offered another role" {
  var story = Story(7)
  story.say("{everyone} Gus", :yes)
  story.wait(24h)
  story.say("Ben", :no)
  story.say("Gus Ben", :yes)
  story.say("Dev", :no)
  expect story.packets_for("Gus") == "vicar(large-pot)"
  expect story.guest("Ben").place() == :spectator and story.guest("Ben").offer is none

  story.say("Gus", :no)
  expect story.guest("Ben").offer?.role == "vicar"
}

test "a packet that hasn't left is withdrawn when its guest drops out, but counts as known" {
  var story = Story(6)
  story.say(everyone, :yes)
  story.is_mail_down = true
  story.wait(24h)
  story.say("Finn", :no)
  story.is_mail_down = false
  story.wait(1m)
  expect story.packets_for("Finn") == "" and story.guest("Finn").known.has("empty-bed")
  expect story.packets_for("Ann") == "lady() lady(empty-bed)"
}

test "no secrets go out while the case can't be solved" {
  var story = Story(3)
  story.say("Ann Ben Cleo", :yes)
  story.wait(200h)
  expect story.game.guests.all(guest => guest.known.is_empty() and guest.seen_culprit is none)
}

test "the guest who is asked to change roles is one whose character can be spared" {
  var story = Story(6)
  story.say("Ann Ben Cleo Dev Finn", :yes)
  story.say("Eve", :no)
  story.game.mystery.clues[1].known_by = ["constable"]
  story.game.mystery.clues[5].known_by = ["cook", "gardener"]
  story.say("Ann", :no)
  expect story.roles() == "Ben=vicar Cleo=gardener Dev=cook?lady Finn=constable"
}

test "an optional role that the case needs is offered to a guest whose role it doesn't" {
  var story = Story(6)
  story.say("Ann Ben Cleo Finn", :yes)
  story.say("Dev Eve", :no)
  expect story.roles() == "Ann=lady Ben=vicar Cleo=gardener Finn=constable?cook"
}
