import ./game { Reply }
import ./story { Story }

test "everyone is invited at once, and a spare guest is invited without a role" {
  story = Story(7)
  expect story.roles() == "Ann?lady Ben?vicar Cleo?gardener Dev?cook Eve?nephew Finn?constable"
  expect story.mail_for("Ben") == [:invitation("vicar")]
  expect story.mail_for("Gus") == [:invitation(none)]
}

test "a declined role goes to a spare guest" {
  var story = Story(7)
  story.say("Dev", :yes)
  story.say("Ben", each(:no, :pass))
  expect story.mail_for("Gus") == [:invitation(none), :offer("vicar")]
}

test "with no spare guest, an optional character is asked, and then the next" {
  var story = Story(5)
  story.say("Ann Cleo Dev Eve", :yes)
  story.say("Ben", :no)
  expect story.roles() == "Ann=lady Cleo=gardener Dev=cook Eve=nephew?vicar"

  story.say("Eve", :pass)
  story.say("Dev", :yes)
  expect story.roles() == "Ann=lady Cleo=gardener Dev=vicar Eve=nephew"
}

test "an unanswered offer lapses, and a late yes doesn't take the role back" {
  var story = Story(4)
  story.say("Ann Cleo Dev", :yes)
  story.wait(48h - 1ms)
  expect story.guest("Ben").offer is not none

  story.wait(1ms)
  story.game.hear(Reply { guest: 1, answer: :yes, about: "vicar", at: story.now }, story.now)
  expect story.roles() == "Ann=lady Cleo=gardener Dev=cook?vicar"
  expect story.guest("Ben").place() == :detective
}

test "no offer lapses while the mail is down, but one stuck letter can't hold a role" {
  var story = Story(3, is_mail_down: true)
  story.wait(100h)
  story.game.mark_delivered(0, story.now)
  story.wait(47h)
  expect story.roles() == "Ann?lady Ben?vicar Cleo?gardener"

  story.game.mark_delivered(1, story.now)
  story.wait(1h)
  expect story.roles() == "Ben?vicar"
}

test "a reply that was overtaken by a later one changes nothing" {
  var story = Story(3)
  story.say("Ann", :no)
  story.game.hear(Reply { guest: 0, answer: :yes, about: "lady", at: story.now - 1s }, story.now)
  expect story.guest("Ann").attendance == :away
  expect story.game.letters.last()?.content
    == :note("Ann's \"yes\" was ignored, as they have answered since.")
}

test "a guest whose mail is refused is replaced" {
  var story = Story(7, is_mail_down: true)
  story.game.mark_refused(0, "no such user", story.now)
  story.wait(0s)
  expect story.guest("Ann").attendance == :away and story.guest("Gus").offer?.role == "lady"
}
