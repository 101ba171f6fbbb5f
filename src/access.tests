import ./helpers { chess_club, club_of }

test "the domain and its mailbox are open while Ana is there, and a circle once she isn't" {
  accounts = chess_club().accounts
  expect ways_in(accounts, Set.of(["ana"])).keys() == ["domain", "mailbox", "website"]
  expect ways_in(accounts, Set.of(["ben", "cleo"])).is_empty()
}

test "an account that recovers itself has no way in" {
  club = club_of(["member ana", "account mailbox", "recover mailbox with mailbox"])
  expect ways_in(club.accounts, Set.of(["ana"])).is_empty()
}

test "a recovery takes all of its needs, which different people may bring" {
  club = club_of([
    "member ana ben cleo",
    "account bank card codes",
    "holds ana card",
    "holds ben codes",
    "recover bank with card + codes + cleo",
  ])
  var people = Set<Name>()
  for name, _ in club.members {
    if each(true, false) { people.add(name) }
  }

  expect ways_in(club.accounts, people).has("bank") == (people.size == 3)
}

test "the way that's given never leads round a circle" {
  club = club_of([
    "member ana",
    "account domain mailbox codes",
    "holds ana codes",
    "recover domain with mailbox",
    "recover domain with codes",
    "recover mailbox with domain",
  ])
  ways = ways_in(club.accounts, Set.of(["ana"]))
  expect ways["domain"] == :recovered(Recovery { members: [], accounts: ["codes"] })
  expect ways.keys() == ["codes", "domain", "mailbox"]
}
