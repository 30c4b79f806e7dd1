// Does whatever has become due, given the replies so far and the time.
import ./casting
import ./game { Game }
import ./packets
import ./verdict

const usual_time_to_send = 5m

pub fn advance(edit game: Game, now: Moment) {
  if now < game.party.starts_at() {
    casting.cast(edit game, now)
    packets.release(edit game, now)
  } else {
    game.stop_writing_to_guests()
  }

  judged = verdict.judge(game, now)
  current = if judged is :stuck(_) and has_packet_in_flight(game, now) { :waiting } else { judged }
  if current != game.last_report() {
    game.write(:host, :report(current), now)
    game.withdraw_stale_letters()
  }
}

// The host isn't alarmed about a packet that has only just been written.
fn has_packet_in_flight(game: Game, now: Moment) -> Bool {
  game.letters.any(letter => {
    letter.content is :packet(_)
      and letter.delivery is :waiting
      and now - letter.written_at < usual_time_to_send
  })
}
