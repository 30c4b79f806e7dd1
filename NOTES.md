# Notes

## Open questions about the spec
- **May a clue that was sent to a guest who then drops out be sent to someone else?** The spec
  rearranges "the unsent ones", and also moves "absent characters' clues". Here it's dealt again,
  since otherwise one late drop-out would end the game. The first guest still counts as knowing it.
  A clue is never taken from, or copied from, a guest who is still playing.
- **Do the culprit's clues count toward the solution?** Here they do, as the culprit is a confirmed
  guest, and every packet says that clues must be shared. A host who doesn't want that leaves the
  culprit out of each clue's `known_by`.
- **May someone who has seen the culprit's packet come back?** Here they may play the culprit, if
  that role is free. Otherwise they may only watch, and their clues don't count.

## Rules that must always hold
1. The game is called ready only if the clues that reached the confirmed guests lead to the
   solution, and every essential role is played.
2. No innocent guest can solve the case alone.
3. A clue that was sent, or may have been, counts as known by that guest forever.
4. Nobody who has seen the culprit's packet is offered or given another role.
5. A packet goes only to the guest who accepted its role, with clues that the character could know,
   and never before their stage.
6. No role is held by, or on offer to, two guests at once.
7. By the evening the host has a cast and a guide, or is told which deduction can't be reached.
