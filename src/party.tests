import ./samples { family, marrow }

test "the evening is given in the party's own time" {
  expect family().evening_text() == "Saturday 31 October 2037 at 19:00"
  expect Party { ..family(), evening: "2027-03-01T00:30:00+13:00" }.evening_text()
    == "Monday 1 March 2027 at 00:30"
}

test "a stage begins at its time, and not before" {
  party = family()
  expect party.stage_at(party.stages[0] - 1ms) == 0
  expect party.stage_at(party.stages[0]) == 1
  expect party.stage_at(party.starts_at()) == 2
}

test "the time to reply shrinks as the evening nears" {
  party = family()
  expect party.reply_time(party.stages[0]) == 48h
  expect party.reply_time(party.starts_at() - 7h) == 3h
  expect party.reply_time(party.starts_at() - 30m) == 10m
  expect Party { ..party, reply_hours: Int.max_value() }.reply_time(party.starts_at() - 7h) == 3h
}

fn mistakes_after(change: fn(edit Party)) -> List<Text> {
  var party = family()
  change(edit party)
  party.mistakes(marrow())
}

test "each of a host's mistakes is named" {
  expect family().mistakes(marrow()).is_empty()
  expect mistakes_after(p => p.guests[1].name = "ANN") == ["two people are called ANN"]
  expect mistakes_after(p => p.guests[1].email = "Rose@example.com")
    == ["two people use Rose@example.com, so they'd see each other's secrets"]
  expect mistakes_after(p => p.stages.truncate(1)) == ["the mystery needs times for 2 stages"]
  expect mistakes_after(p => p.stages.reverse()) == ["the stages aren't in order"]
  expect mistakes_after(p => p.stages[1] = p.starts_at() - 1h)
    == ["each stage has to begin more than an hour before the evening"]
}
