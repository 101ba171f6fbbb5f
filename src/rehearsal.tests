import ./helpers { chess_club, club_of, graduating_club, say }

test "a rehearsal finds the spec's circle, and what hangs on it" {
  var club = graduating_club()
  expect say(edit club, "rehearse") == """
      Without ana:
      LOST    website: nobody holds it, and recovery lacks domain
      LOST    domain: held only by ana, and recovery lacks mailbox
      LOST    mailbox: held only by ana, and recovery lacks domain
      CIRCLE  domain, mailbox: recovering any of these takes another of them
    ok 3 of 3 accounts would have no way in
    """
}

test "one way in from outside opens the whole circle" {
  var club = chess_club()
  for line in ["account codes", "holds ben codes", "recover mailbox with codes + cleo"] {
    expect say(edit club, line) == "ok noted"
  }

  expect say(edit club, "rehearse ana") == """
      Without ana:
      regain  website: recover it with domain
      regain  domain: recover it with mailbox
      regain  mailbox: recover it with cleo + codes
      kept    codes: held by ben
    ok 0 of 4 accounts would have no way in
    """
  expect say(edit club, "rehearse ana cleo")
    .contains("LOST    mailbox: held only by ana, and recovery lacks domain, or else cleo\n")
}

test "an account that has no way in today is told apart" {
  var club = club_of(["member ana", "account forum mail", "recover mail with mail"])
  expect say(edit club, "rehearse") == """
      Nobody is graduating, so this is the club today:
      LOST    forum (already): nobody holds it, and it has no recovery
      LOST    mail (already): nobody holds it, and recovery lacks mail
      CIRCLE  mail: recovering it takes itself
    ok 2 of 2 accounts would have no way in
    """
}

test "only members can graduate or be left out" {
  var club = chess_club()
  expect say(edit club, each("rehearse eve", "graduating eve")) == "error eve isn't a member"
}

test "a circle that has a recovery from outside isn't said to have none" {
  var club = graduating_club()
  for line in [
    "account codes",
    "holds ana codes",
    "recover mailbox with codes",
    "recover website with website",
  ] {
    expect say(edit club, line) == "ok noted"
  }

  expect say(edit club, "rehearse").lines().filter(line => line.starts_with("  CIRCLE")) == [
    "  CIRCLE  domain, mailbox: each has a recovery that takes another of them, and no other works",
    "  CIRCLE  website: it has a recovery that takes itself, and no other works",
  ]
}
