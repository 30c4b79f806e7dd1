import ./story { Story }

// Ben was the culprit, dropped out, and came back after Gus had taken over.
fn eventful_story() -> Story {
  var story = Story(7)
  story.say("Ann Ben Cleo Dev Eve Finn Gus", :yes)
  story.wait(24h)
  story.say("Ben", :no)
  story.say("Gus Ben", :yes)
  story.say("Finn", :pass)
  story.wait(96h)
  story
}

test "an invitation says what, when and how to answer" {
  story = Story(7)
  letter = story.game.letters[1]
  written = draft(story.game, letter, story.now)
  expect written.subject == "The Vanishing of the Golden Marrow: you're invited [{letter.code}]"
  expect written.body == """
    Dear Ben,

    You're invited to The Vanishing of the Golden Marrow, on Saturday 31 October 2037 at 19:00.

    {story.game.mystery.premise}

    Will you play Reverend Plum?
    The gentle judge of the show, who rings the church bells himself.

    Please reply within 48 hours, with one word on the first line:
      YES   I'll play this role, in place of any that I have
      PASS  I'll be there, but not in this role
      NO    I can't come at all

    Grandma Rose

    """
}

test "a letter to a guest has exactly the secrets that were recorded for it" {
  story = eventful_story()
  mystery = story.game.mystery
  for letter in story.game.letters.filter(letter => letter.to is :guest(_)) {
    written = draft(story.game, letter, story.now)
    text = written.subject + written.body
    sent = if letter.content is :packet(inside) { inside } else { Packet { role: "", clues: [] } }
    for clue in mystery.clues { expect text.contains(clue.text) == sent.clues.has(clue.id) }
    for role in mystery.roles { expect text.contains(role.secret) == (sent.role == role.id) }
    expect text.contains("culprit") == (sent.role == "vicar")
    expect not mystery.deductions.any(deduction => text.contains(deduction.text))
  }
}

test "the guide has the cast, the culprit, and whom to ask at each step" {
  story = eventful_story()
  report = guide.report(story.game, story.game.last_report())
  (cast, some(secrets)) = report.cut_text("THE HOST'S GUIDE") else panic("there's a guide")
  expect cast.ends_with("""
    THE CAST (safe to share)
      - Ann as Lady Pomfret
      - Cleo as Old Trowel
      - Dev as Mrs. Crumble
      - Eve as Bertie Pomfret
      - Finn as a detective
      - Gus as Reverend Plum


    """)
  expect secrets.contains("The culprit is Reverend Plum, played by Gus.")
  expect secrets.contains("""
      3. The Reverend wasn't in the belfry, where he says he was.
         - Ask Eve: For the first time in thirty years, the church bells didn't ring at nine.
         - Recall: The marrow was taken at about nine o'clock.
    """)
  expect secrets.ends_with("having seen the culprit's packet:\n  - Ben\n")
}
