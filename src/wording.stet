// Small pieces of English.

// Joins names as in "Ann, Ben and Cat".
pub fn list(names: [Text], conjunction: Str) -> Text {
  if names.size < 2 { return names.join("") }
  "{names[..names.size - 1].join(", ")} {conjunction} {names[names.size - 1]}"
}

expect list([], "or") == ""
expect list(["Ann"], "or") == "Ann"
expect list(["Ann", "Ben", "Cat"], "and") == "Ann, Ben and Cat"

// Puts each item on a line of its own.
pub fn bullets(items: [Text]) -> Text { items.map(item => "  - {item}\n").join("") }

// Rounds down, so that nobody is promised more time than they have.
pub fn span(time: Duration) -> Text {
  minutes = time.seconds() / 60
  if minutes < 120 { "{minutes} minutes" } else { "{minutes / 60} hours" }
}

expect span(119m) == "119 minutes"
expect span(179m) == "2 hours"
