// Keeps the game in progress/game.json. Tasks and commands share it only through this module.
import codec
import io
import json
import ./folder { Mistake }
import ./game { Game }
import ./mystery { Mystery }
import ./party { Party }
import ./revision
import ./rules

// Takes the lock too, so that nobody acts on a save that isn't durable yet.
pub fn current() -> Game {
  if not io.exists("progress") { fail not_started() }
  _lock = io.lock("progress/")
  load() else fail not_started()
}

// Applies a change at the present time, and returns the game once that is saved. A command
// saves even if nothing changed, since an earlier try may have left the same game, but not durably.
pub fn change<E>(skips_unchanged: Bool = false, apply: fn(edit Game, Moment) fails E) -> Game {
  if not io.exists("progress") { fail not_started() }
  _lock = io.lock("progress/")
  before = load() else fail not_started()
  now = Clock.now()
  var after = copy before
  apply(edit after, now)
  if not skips_unchanged or after != before { check_and_save(before, after, now) }
  after
}

// Keeps any other run out for as long as the result is held.
pub fn reserve() -> io.Lock {
  io.make_private_folders("progress")
  io.lock("progress/run.lock", 0s) catch io.Error { reason: :busy, .. } {
    fail Mistake { message: "it's already running in this folder" }
  }
}

// Starts a game from the host's files, or takes up their edits to them.
pub fn begin(mystery: Mystery, party: Party) {
  _lock = io.lock("progress/")
  before = load() else Game.new(mystery, party, codec.hex(Random.bytes(16)))
  folder.refuse_any("your edits", revision.conflicts(before, mystery, party))
  now = Clock.now()
  var after = copy before
  revision.revise(edit after, mystery, party, now)
  check_and_save(before, after, now)
}

fn check_and_save(before: Game, after: Game, now: Moment) {
  claim before save(saved) { last rules.are_kept(_, saved, _) returned true }

  if not rules.are_kept(before, after, now) { panic("a change would break the rules of the game") }
  save(after)
}

fn save(game: Game) { io.save("progress/game.json", json.encode(game)) }

fn load() -> Game? {
  saved = io.read("progress/game.json") catch io.Error { reason: :missing, .. } { return none }
  json.decode_saved<Game>(saved) catch e {
    fail Mistake { message: "progress/game.json is damaged: {e}" }
  }
}

fn not_started() -> Mistake {
  Mistake { message: "nobody has been invited yet: start with `run`" }
}
