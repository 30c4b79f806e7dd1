// One guest's part in the game. The fields can only change here, so the claims below hold
// everywhere.
import json { Json }

pub type Attendance = uninvited | invited | coming | away

// `letter` is the position of the letter that made the offer.
pub data Offer { role: Text, letter: Size }

// What a guest is told that they'll be doing on the evening.
pub type Place = plays(role: Text) | detective | spectator | absent

pub type Guest {
  pub readonly name: Text,
  pub readonly attendance: Attendance = :uninvited,
  pub readonly role: Text? = none,
  pub readonly offer: Offer? = none,
  pub readonly passed: Set<Text> = Set(),   // the roles that they turned down
  pub readonly is_silent: Bool = false,     // they let an offer lapse, and haven't written since
  pub readonly heard_at: Moment? = none,    // when they wrote their latest reply
  pub readonly known: Set<Text> = Set(),    // every clue that they were sent, or may have been
  pub readonly seen_culprit: Text? = none,  // the culprit's role, once they've seen its packet
}
  // Only a guest who is coming has a role.
  claim if @role is not none { @attendance == :coming }

  // Whoever has seen the culprit's packet has no other role, and no offer of one.
  claim if @seen_culprit is some(culprit) {
    (@role is none or @role == culprit) and (if @offer is some(open) { open.role == culprit })
  }

  // Nothing is ever forgotten.
  claim every method {
    (every clue in old @known { @known.has(clue) })
      and (if (old @seen_culprit) is not none { @seen_culprit == old @seen_culprit })
  }

pub Guest is Json

pub fn Guest.new(name: Str) -> Guest { Guest { name } }

pub fn Guest.place(self) -> Place {
  if @role is some(role) { return :plays(role) }
  if @attendance != :coming { return :absent }
  if @seen_culprit is none { :detective } else { :spectator }
}

pub fn Guest.is_playing(self) -> Bool { @place() is :plays(_) | :detective }

// The role that they'll have if they accept what they've been offered.
pub fn Guest.hoped_role(self) -> Text? { @offer?.role else @role }

pub fn Guest.can_be_offered(self, role: Str) -> Bool {
  is_listening = @attendance != :away and not @is_silent and @offer is none
  is_listening and not @passed.has(role) and (@seen_culprit is none or @seen_culprit == role)
}

pub fn Guest.invite(edit self) {
  if @attendance == :uninvited { @attendance = :invited }
}

// A guest who is coming keeps their place. Any other starts again.
pub fn Guest.reinvite(edit self) {
  @offer = none
  @is_silent = false
  if @attendance != :coming { @attendance = :uninvited }
}

pub fn Guest.make_offer(edit self, take offer: Offer) {
  require @can_be_offered(offer.role)

  @offer = offer
}

// They keep any role that they had before the offer.
pub fn Guest.miss_offer(edit self) {
  @offer = none
  @is_silent = true
}

pub fn Guest.hear_from(edit self, at: Moment) {
  @heard_at = at
  @is_silent = false
}

// A yes only takes the role that it's about, so a late one can't accept a newer offer.
pub fn Guest.accept(edit self, about: Text?) {
  @attendance = :coming
  if @offer is some(open) and about == open.role {
    @role = open.role
    @offer = none
  }
}

// They're coming, but not in this role.
pub fn Guest.pass(edit self, about: Text?) {
  @attendance = :coming
  role = about else return
  @passed.add(role)
  if @role == role { @role = none }
  if @offer?.role == role { @offer = none }
}

pub fn Guest.leave(edit self) {
  @role = none
  @offer = none
  @attendance = :away
}

pub fn Guest.learn(edit self, clues: [Text]) {
  claim every clue in clues { @known.has(clue) }

  @known.extend(clues)
}

pub fn Guest.see_culprit_packet(edit self, culprit: Str) {
  claim @seen_culprit is not none

  if @seen_culprit is not none { return }
  if @role != culprit { @role = none }
  if @offer?.role != culprit { @offer = none }
  @seen_culprit = culprit
}
