// Who is invited, and when things happen.
import json { Json }
import smtp
import time
import unicode
import ./mystery { Mystery, Words }

pub type Email = Text where smtp.Address.parse(it) is not none, "isn't an email address"
pub type Hours = Int where it >= 1, "must be at least 1"

// This stays a text, so that guests are told the time as it is where the party is.
pub type LocalTime = Text where is_local_time(it), "must look like 2037-10-31T19:00:00+01:00"

pub data Person { name: Words, email: Email }

// `stages` says when each stage's packets may go out.
pub data Party {
  host: Person,
  evening: LocalTime,
  stages: List<Moment>,
  reply_hours: Hours = 48,
  guests: List<Person>,
}

pub Party is Json

const time_to_prepare = 1h
const shortest_reply_time = 10m

fn is_local_time(text: Str) -> Bool {
  _ = time.Timestamp.parse_zoned(text) catch _ { return false }
  true
}

pub fn is_same_address(a: Str, b: Str) -> Bool { a.equals_no_case_ascii(b) }

pub fn is_same_name(a: Str, b: Str) -> Bool { unicode.name_key(a) == unicode.name_key(b) }

pub fn Party.people(self) -> List<Person> { [@host] + @guests }

fn Party.zoned_evening(self) -> (time.Timestamp, time.Offset) {
  time.Timestamp.parse_zoned(@evening) catch _ { panic("a LocalTime can be parsed") }
}

pub fn Party.starts_at(self) -> Moment { @zoned_evening().0.moment() }

// From this time on, nobody's reply is waited for, and the host is given a definite answer.
pub fn Party.last_call(self) -> Moment { @starts_at() - time_to_prepare }

// Returns the number of stages that have begun.
pub fn Party.stage_at(self, now: Moment) -> Int { @stages.count(start => start <= now) }

// How long a guest has for an offer that reaches them at `sent`. It shrinks as the evening nears,
// so that there's time to ask someone else.
pub fn Party.reply_time(self, sent: Moment) -> Duration {
  min(1h * @reply_hours, max((@last_call() - sent) / 2, shortest_reply_time))
}

// For example, "Saturday 31 October 2037 at 19:00".
pub fn Party.evening_text(self) -> Text {
  weekdays = ["Monday", "Tuesday", "Wednesday", "Thursday", "Friday", "Saturday", "Sunday"]
  local = @starts_at() + 1m * @zoned_evening().1
  date = time.date(local)
  clock = time.time_of_day(local)
  day = "{weekdays[date.weekday() - 1]} {date.day} {time.month_names[date.month - 1]} {date.year}"
  "{day} at {clock.hour.zero_pad(2)}:{clock.minute.zero_pad(2)}"
}

// Returns a sentence for each thing that the host has to mend before anyone is invited.
pub fn Party.mistakes(self, mystery: Mystery) -> List<Text> {
  var mistakes = List<Text>()
  people = @people()
  for at, person in people {
    if people[..at].any(other => is_same_name(other.name, person.name)) {
      mistakes.push("two people are called {person.name}")
    }

    if people[..at].any(other => is_same_address(other.email, person.email)) {
      mistakes.push("two people use {person.email}, so they'd see each other's secrets")
    }
  }

  needed = mystery.clues.map(clue => clue.stage).max() else 1
  if @stages.size < needed { mistakes.push("the mystery needs times for {needed} stages") }
  if not @stages.is_sorted() { mistakes.push("the stages aren't in order") }
  if @stages.any(start => start >= @last_call()) {
    mistakes.push("each stage has to begin more than an hour before the evening")
  }

  mistakes
}
