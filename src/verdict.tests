import ./story { Story }

const everyone = "Ann Ben Cleo Dev Eve Finn"

fn Story.verdict(self) -> Verdict { judge(@game, @now) }

fn Story.reports(self) -> List<Verdict> {
  @mail_for("Grandma Rose").filter_map(content => {
    :report(verdict) = content else return none
    verdict
  })
}

fn Story.wait_for_last_call(edit self) { @wait(@game.party.last_call() - @now) }

fn ready_story() -> Story {
  var story = Story(6)
  story.say(everyone, :yes)
  story.wait(120h)
  story
}

test "it's ready once the last stage is delivered, and the host is told once" {
  var story = Story(6)
  story.say(everyone, :yes)
  story.wait(119h)
  expect story.verdict() == :waiting and story.reports().is_empty()

  story.wait(1h)
  story.wait_for_last_call()
  expect story.reports() is [:ready(cast)]
    and cast.size == 6
    and cast[0] == Player { name: "Ann", role: "lady", clues: ["spare-key"] }
}

test "a drop-out takes the verdict back, until the clues have been moved" {
  var story = ready_story()
  story.say("Finn", :no)
  expect story.reports() is [:ready(_), :waiting, :ready(cast)] and cast.size == 5
}

test "the host hears at once when the case can't be solved, and again when it can" {
  var story = ready_story()
  story.say("Finn Dev Eve", :no)
  expect story.reports().last() == :stuck([
    `Can't deduce judges-key ("The thief used the judge's key.") without card-game.`,
    `Can't deduce vicar-did-it ("Reverend Plum took the marrow.") without judges-key.`,
    "Nobody is playing Mrs. Crumble or Bertie Pomfret, who could know the clue card-game.",
  ])

  story.say("Dev Dev", :yes)
  expect story.reports().last() is some(:ready(_))
}

test "it isn't ready without an essential role, even with all the clues" {
  var story = ready_story()
  story.say("Ben", :no)
  story.say("Finn Eve Dev", :pass)
  expect story.verdict() == :stuck(["Nobody is playing Reverend Plum, which is an essential role."])
}

test "a clue that's still in the outbox doesn't count" {
  var story = Story(6)
  story.say(everyone, :yes)
  story.wait(24h)
  story.is_mail_down = true
  story.wait(96h)
  expect story.verdict() == :waiting

  story.wait_for_last_call()
  expect story.verdict() is :stuck(reasons)
    and reasons[0].starts_with("Can't deduce judges-key")
    and reasons.has("The clue spare-key hasn't reached Ann.")
}

test "at the last call, an open offer is no longer waited for" {
  var story = Story(7)
  story.say("{everyone} Gus", :yes)
  story.wait_for_last_call()
  story.say("Finn", :no)
  expect story.guest("Gus").offer is not none
  expect story.verdict() is :ready(cast) and cast.last()?.name == "Gus"
}

test "it isn't ready if an innocent guest knows enough" {
  var story = ready_story()
  story.game.guests[0].learn(story.game.mystery.clues.map(clue => clue.id))
  story.wait_for_last_call()
  expect story.verdict() == :stuck(["Ann could solve it alone."])
}

test "once the evening has begun, guests are sent nothing more" {
  var story = ready_story()
  story.wait(story.game.party.starts_at() - story.now)
  before = story.mail_for("Ann")
  story.say("Finn", :no)
  expect story.mail_for("Ann") == before
  expect story.verdict() is :stuck(reasons)
    and reasons.has("The clue empty-bed hasn't reached Ann.")
}
