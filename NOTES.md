# Notes

## Open questions about the spec
- **May a clue that was sent to a guest who then drops out be sent to someone else?** The spec
  rearranges "the unsent ones", and also moves "absent characters' clues". Here it's dealt again,
  since otherwise one late drop-out would end the game. The first guest still counts as knowing it.
  A clue is never taken from, or copied from, a guest who is still playing.
- **Do the culprit's clues count toward the solution?** Here they do, as the culprit is a confirmed
  guest, and every packet says that clues must be shared. A host who doesn't want that leaves the
  culprit out of each clue's `known_by`.
- **May someone who has seen the culprit's packet come back?** Here they may play the culprit, if
  that role is free. Otherwise they may only watch, and their clues don't count.

## Rules that must always hold
1. The game is called ready only if the clues that reached the confirmed guests lead to the
   solution, and every essential role is played.
2. No innocent guest can solve the case alone.
3. A clue that was sent, or may have been, counts as known by that guest forever.
4. Nobody who has seen the culprit's packet is offered or given another role.
5. A packet goes only to the guest who accepted its role, with clues that the character could know,
   and never before their stage.
6. No role is held by, or on offer to, two guests at once.
7. By the evening the host has a cast and a guide, or is told which deduction can't be reached.

## Other rules
Casting
- A guest for whom there's no role is invited as a detective. A detective's clues count.
- A vacant role is offered to a guest without one. If there's none, a guest with an optional role is
  asked to change, for an essential role or for an optional one that makes the case solvable. They
  keep their old role until they accept, and their clues afterward.
- Nobody is offered a role that they passed on. A guest who lets an offer lapse isn't asked again
  until they write.
- The time to reply starts when the offer is delivered. It's at most half of the time left until the
  last call, which is an hour before the evening, and at least ten minutes.
- A guest whose mail is refused for good counts as not coming, and the host is told.

Packets
- Until the last call, a clue waits for a guest who has been offered its character.
- No packet goes out while the case can't be solved, or an essential role has nobody to ask.
- A clue is held back if everyone who could get it would then solve the case alone.
- A packet counts as known from when it's written, and toward the solution from when the mail server
  accepts it. If that's in doubt, it's sent again with the same Message-ID.
- Guests are sent nothing once the evening has begun.

Replies
- A YES or PASS is about the role in the letter that it replies to. NO always means "I can't come".
  The `reply` command is about the role that's on offer, or else the one that the guest has.
- An answer has to come from the guest's own address, and be alone on the first unquoted line, apart
  from a please, thanks or sorry. Other mail about a guest, such as a bounce, changes nothing, and
  the host is sent a note.
- A reply that's older than the guest's latest is ignored, and the host is told.

The host
- The host is mailed whenever the verdict changes, so a guide can be taken back and replaced.
- Before the last call, a game isn't ready until every stage is out and no offer is open.
- A packet has five minutes to leave before the host is told that it's holding up the game.
- Edits to the two files are taken up when `run` starts. They can't change the culprit or the host's
  name, remove a role, a guest or a sent clue, give one person's address to another, or let an
  innocent guest solve the case with what they've been sent.
- A guest with a new address is sent their secrets again. Everyone is told of a new date.
