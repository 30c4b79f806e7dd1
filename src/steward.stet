// Does whatever has become due, given the replies so far and the time.
import ./casting
import ./game { Game }
import ./packets
import ./verdict

pub fn advance(edit game: Game, now: Moment) {
  if now < game.party.starts_at() {
    casting.cast(edit game, now)
    packets.release(edit game, now)
  } else {
    game.stop_writing_to_guests()
  }

  current = verdict.judge(game, now)
  if current != game.last_report() {
    game.write(:host, :report(current), now)
    game.withdraw_stale_letters()
  }
}
