fn playing(role: Str) -> Guest {
  var guest = Guest.new("Ann")
  guest.make_offer(Offer { role, letter: 0 })
  guest.accept(role)
  guest
}

test "a yes to an old letter doesn't accept a newer offer" {
  var guest = playing("cook")
  guest.make_offer(Offer { role: "lady", letter: 1 })
  guest.accept("cook")
  expect guest.role == "cook" and guest.offer is not none

  guest.accept("lady")
  expect guest.role == "lady" and guest.offer is none
}

test "a pass turns down only the role that it's about" {
  var guest = playing("cook")
  guest.make_offer(Offer { role: "lady", letter: 1 })
  guest.pass("lady")
  expect guest.place() == :plays("cook") and not guest.can_be_offered("lady")

  guest.pass("cook")
  expect guest.place() == :detective and guest.can_be_offered("vicar")
}

test "a silent guest isn't asked again until they write" {
  var guest = Guest.new("Ann")
  guest.make_offer(Offer { role: "lady", letter: 0 })
  guest.miss_offer()
  expect not guest.can_be_offered("cook")

  guest.hear_from(Moment.epoch())
  expect guest.can_be_offered("lady")
}

test "a culprit who comes back can watch, or be the culprit again" {
  var guest = playing("vicar")
  guest.see_culprit_packet("vicar")
  guest.learn(["large-pot"])
  guest.leave()
  expect guest.place() == :absent

  guest.accept("vicar")
  expect guest.place() == :spectator and not guest.is_playing() and guest.known.has("large-pot")
  expect guest.can_be_offered("vicar") and not guest.can_be_offered("cook")
}
