import ./helpers { club_of, say }

test "risks lists what's lost anyway, and then what rests on each member, with the most first" {
  var club = club_of([
    "member ana ben cleo dev",
    "account website mailbox forum domain chat bank",
    "holds ana forum",
    "holds ben chat",
    "holds cleo chat",
    "holds dev domain",
    "recover bank with ben + dev",
    "recover mailbox with domain",
    "recover domain with mailbox",
    "recover website with domain",
    "recover website with chat",
    "vital bank forum",
    "graduating ana",
  ])
  expect say(edit club, "risks") == """
      Lost anyway: forum (vital)
      Without dev: bank (vital), domain, mailbox
      Without ben: bank (vital)
    ok 3 of 6 accounts would rest on one member
    """

  expect say(edit club, "holds cleo mailbox") == "ok noted"
  expect say(edit club, "risks") == """
      Lost anyway: forum (vital)
      Without ben: bank (vital)
      Without dev: bank (vital)
    ok 1 of 6 accounts would rest on one member
    """
}

test "an empty club has no risks" {
  var club = club_of([])
  expect say(edit club, "risks") == "ok 0 of 0 accounts would rest on one member"
  expect say(edit club, "risks ana") == "error write it as: risks"
}

test "an account that has no way in even now is lost anyway, and rests on nobody" {
  var club = club_of(["member ana", "account mail", "recover mail with ana + mail"])
  expect say(edit club, "risks") == """
      Lost anyway: mail
    ok 0 of 1 account would rest on one member
    """
}

test "with nobody staying, all is lost anyway" {
  var club = club_of(["member ana", "account mail bank", "holds ana mail bank", "graduating ana"])
  expect say(edit club, "risks") == """
      Lost anyway: bank, mail
    ok 0 of 2 accounts would rest on one member
    """
}

test "two ways in that go through one member still rest on them" {
  var club = club_of([
    "member zoe ben cleo",
    "account bank card codes",
    "holds zoe card codes",
    "recover bank with ben + card",
    "recover bank with cleo + codes",
  ])
  expect say(edit club, "risks") == """
      Without zoe: bank, card, codes
    ok 3 of 3 accounts would rest on one member
    """
}
