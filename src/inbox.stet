// Reads the mail that has been put in inbox/, and leaves it there. A message is remembered by its
// contents, so a mail program may rename it or fetch it twice.
import codec
import io
import sha256
import ./game { Game }
import ./replies { Arrival }

pub fn read_into(edit game: Game, now: Moment) {
  if not io.exists("inbox") { return }

  // A Maildir keeps half-written messages in tmp.
  var arrivals = List<Arrival>()
  for entry in io.walk("inbox", below => below != "tmp" and not is_hidden(below)) {
    if entry.stat.kind != :file or is_hidden(entry.name) { continue }

    // One that has just been moved is found under its new name next time.
    contents = io.read(entry.path) catch io.Error { reason: :missing, .. } { continue }
    if game.mail_read.add(codec.hex(sha256.sha256(contents))) {
      arrivals.push(Arrival {
        file: "inbox/{entry.name}",
        contents,
        at: entry.stat.modified.moment(),
      })
    }
  }

  replies.take_in(edit game, arrivals, now)
}

fn is_hidden(path: Str) -> Bool { path.split('/').any(name => name.starts_with(".")) }
