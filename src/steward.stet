// Does whatever has become due, given the replies so far and the time.
import ./casting
import ./game { Game }
import ./packets

pub fn advance(edit game: Game, now: Moment) {
  casting.cast(edit game, now)
  packets.release(edit game, now)
}
