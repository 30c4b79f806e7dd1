// Everything that has happened so far, and what a reply or a delivery does to it. Nothing here
// sends mail. A letter is added to the game, and is only sent once that has been saved.
import codec
import json { Json }
import sha256
import ./guest { Guest, Place }
import ./mystery { Mystery }
import ./party { Party, Person }

pub type Recipient = host | guest(Size)

// Every packet tells the role's secret, as well as these clues.
pub data Packet { role: Text, clues: List<Text> }

// A player with no role is a detective. `clues` are those that were delivered to them.
pub data Player { name: Text, role: Text?, clues: List<Text> }

pub type Verdict = waiting | ready(List<Player>) | stuck(reasons: List<Text>)

pub type Content =
  | invitation(role: Text?)
  | offer(role: Text)
  | confirmation(Place)
  | packet(Packet)
  | report(Verdict)
  | note(Text)

// A withdrawn letter was no longer wanted. It may still have arrived.
pub type Delivery = waiting | delivered(Moment) | refused | withdrawn

// A reply quotes `code`, which shows what it's answering.
pub data Letter {
  to: Recipient,
  content: Content,
  code: Text,
  written_at: Moment,
  delivery: Delivery = :waiting,
}

pub type Answer = yes | no | pass

// `about` is the role that the guest was asked about, and `at` is when they answered.
pub data Reply { guest: Size, answer: Answer, about: Text?, at: Moment }

// `guests` is in the same order as the party's. `key` is a secret that letters' codes are made
// from.
pub data Game {
  mystery: Mystery,
  party: Party,
  key: Text,
  guests: List<Guest>,
  letters: List<Letter> = [],
  former_addresses: List<Person> = [],
  mail_read: Set<Text> = Set(),  // a hash of each message that has been taken in
}

pub Game is Json { is_saved = true }

pub fn Game.new(take mystery: Mystery, take party: Party, key: Str) -> Game {
  guests = party.guests.map(person => Guest.new(person.name))
  Game { mystery, party, key, guests }
}

pub fn Content.role(self) -> Text? {
  match self {
    :invitation(role) => role
    :offer(role) | :confirmation(:plays(role)) => role
    :packet(packet) => packet.role
    :confirmation(_) | :report(_) | :note(_) => none
  }
}

pub fn Game.person(self, who: Recipient) -> read Person {
  match who {
    :host => @party.host
    :guest(at) => @party.guests[at]
  }
}

pub fn Game.player_of(self, role: Str) -> Size? { @guests.find_where(guest => guest.role == role) }

pub fn Game.has_open_offers(self) -> Bool { @guests.any(guest => guest.offer is not none) }

pub fn Game.delivered_packets(self, guest: Size) -> List<Packet> {
  @packets_where(guest, delivery => delivery is :delivered(_))
}

pub fn Game.waiting_packets(self, guest: Size) -> List<Packet> {
  @packets_where(guest, delivery => delivery is :waiting)
}

fn Game.packets_where(self, guest: Size, is_wanted: fn(Delivery) -> Bool) -> List<Packet> {
  @letters.filter_map(letter => {
    :packet(packet) = letter.content else return none
    if letter.to == :guest(guest) and is_wanted(letter.delivery) { packet } else { none }
  })
}

pub fn Game.last_report(self) -> Verdict {
  for letter in reverse @letters {
    if letter.content is :report(verdict) { return verdict }
  }

  :waiting
}

pub fn Game.write(edit self, to: Recipient, take content: Content, now: Moment) {
  code = codec.hex(sha256.hmac_bytes(@key, "{@letters.size}")[..6])
  @letters.push(Letter { to, content, code, written_at: now })
}

// The guest counts as knowing the packet from now on, whatever becomes of the letter.
pub fn Game.write_packet(edit self, guest: Size, take packet: Packet, now: Moment) {
  claim every clue in (old packet).clues { @guests[guest].known.has(clue) }
  claim if (old packet).role == @mystery.culprit { @guests[guest].seen_culprit is not none }

  @guests[guest].learn(packet.clues)
  if packet.role == @mystery.culprit { @guests[guest].see_culprit_packet(packet.role) }
  @write(:guest(guest), :packet(packet), now)
}

// Mail can arrive out of order, so a reply that's older than the guest's latest changes nothing.
pub fn Game.hear(edit self, reply: Reply, now: Moment) {
  edit guest = @guests[reply.guest]
  if guest.heard_at is some(latest) and reply.at < latest {
    note = "{guest.name}'s \"{reply.answer.name}\" was ignored, as they have answered since."
    return @write(:host, :note(note), now)
  }

  guest.hear_from(reply.at)
  match reply.answer {
    :yes => guest.accept(reply.about)
    :pass => guest.pass(reply.about)
    :no => guest.leave()
  }

  @write(:guest(reply.guest), :confirmation(@guests[reply.guest].place()), now)
  @withdraw_stale_letters()
}

// For a guest who saw someone else's copy. They lose any role but the culprit's.
pub fn Game.mark_peeked(edit self, guest: Size, now: Moment) {
  @guests[guest].see_culprit_packet(@mystery.culprit)
  if @guests[guest].place() is :spectator { @write(:guest(guest), :confirmation(:spectator), now) }
  @withdraw_stale_letters()
}

pub fn Game.mark_delivered(edit self, letter: Size, now: Moment) {
  if @letters[letter].delivery is :waiting { @letters[letter].delivery = :delivered(now) }
}

// A guest whose mail is refused can't be sent their secrets, so they count as having dropped out.
pub fn Game.mark_refused(edit self, letter: Size, reason: Str, now: Moment) {
  if @letters[letter].delivery is not :waiting { return }
  @letters[letter].delivery = :refused
  :guest(at) = @letters[letter].to else return
  @guests[at].leave()
  note = "Mail to {@guests[at].name} was refused ({reason}), so they count as not coming."
  @write(:host, :note(note), now)
  @withdraw_stale_letters()
}

pub fn Game.stop_writing_to_guests(edit self) {
  for edit letter in @letters {
    if letter.to is :guest(_) and letter.delivery is :waiting { letter.delivery = :withdrawn }
  }
}

pub fn Game.withdraw_stale_letters(edit self) {
  for at in 0..@letters.size {
    if @letters[at].delivery is :waiting and not @is_still_wanted(at) {
      @letters[at].delivery = :withdrawn
    }
  }
}

fn Game.is_still_wanted(self, at: Size) -> Bool {
  :guest(number) = @letters[at].to else {
    is_report = @letters[at].content is :report(_)
    return not (is_report and @letters[at + 1..].any(later => later.content is :report(_)))
  }

  guest = @guests[number]
  match @letters[at].content {
    :invitation(_) => guest.attendance is :invited or guest.offer?.letter == at
    :offer(_) => guest.offer?.letter == at
    :confirmation(place) => place == guest.place()
    :packet(packet) => guest.role == packet.role
    :report(_) | :note(_) => true
  }
}
