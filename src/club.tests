import ./helpers {
  chess_club, club_of, graduating_club, mistyped_lines, say, usual_tokens, vital_club,
}

test "only the successor can confirm, and then holds the account" {
  var club = graduating_club()
  expect say(edit club, "confirm domain", user: "ben") == "error domain has no successor yet"
  expect say(edit club, "successor domain ben") == "ok ben is the successor for domain"
  expect say(edit club, "confirm domain", user: each("ana", "cleo", "op"))
    == "error only ben, its successor, can confirm domain"
  expect club.account("domain").holders == ["ana"]

  expect say(edit club, "confirm domain", user: "ben") == "ok ben has confirmed access to domain"
  expect club.account("domain").holders == ["ana", "ben"]
}

test "a successor has to be staying, and the account has to depend on a graduate" {
  var club = graduating_club()
  (line, reason) = each(
    ("successor domain ana", "ana is graduating, so can't be a successor"),
    ("successor domain eve", "eve isn't a member"),
    ("successor website ben", "website has no graduate to take over from"),
    ("confirm website", "website has no graduate to take over from"),
  )
  expect say(edit club, line) == "error {reason}"
}

test "a confirmation lasts until the successor is replaced, or turns out to be graduating" {
  var club = graduating_club()
  _ = say(edit club, "successor domain ben")
  _ = say(edit club, "confirm domain", user: "ben")
  (line, confirmed_by) = each(
    ("successor domain ben", some("ben")),
    ("successor domain cleo", none),
    ("graduating ben", none),
  )
  expect say(edit club, line).starts_with("ok")
  expect club.account("domain").confirmed_by(:successor) == confirmed_by
}

fn hand_over(edit club: Club, account: Str, successor: Name) {
  expect say(edit club, "successor {account} {successor}").starts_with("ok")
  expect say(edit club, "confirm {account}", user: successor).starts_with("ok")
}

test "the old holder stays until the successor confirms, even one who's said to hold it already" {
  var club = graduating_club()
  _ = say(edit club, "holds ben domain")
  expect say(edit club, "remove ana from domain") == "error a successor has to confirm domain first"
  _ = say(edit club, "successor domain ben")
  expect say(edit club, "remove ana from domain") == "error ben has to confirm domain first"

  _ = say(edit club, "confirm domain", user: "ben")
  expect say(edit club, "remove ben from domain") == "error ben isn't graduating"
  for _ in 0..2 {
    expect say(edit club, "remove ana from domain") == "ok domain no longer relies on ana"
  }

  expect club.account("domain").holders == ["ben"]
  expect say(edit club, "remove ana from mailbox")
    == "error a successor has to confirm mailbox first"
}

test "a confirmation from a finished handover doesn't count for the next" {
  var club = graduating_club()
  _ = say(edit club, "holds cleo domain")
  hand_over(edit club, "domain", "ben")
  _ = say(edit club, "remove ana from domain")
  _ = say(edit club, "graduating cleo")
  expect say(edit club, "remove cleo from domain")
    == "error a successor has to confirm domain first"
}

test "a recovery that needs a graduate is handed over like a holding, and then dropped" {
  var club = club_of([
    "member ana ben",
    "account bank card",
    "holds ben card",
    "recover bank with ana + card",
    "graduating ana",
  ])
  expect say(edit club, "remove ana from bank") == "error a successor has to confirm bank first"
  hand_over(edit club, "bank", "ben")
  expect say(edit club, "remove ana from bank") == "ok bank no longer relies on ana"
  expect club.account("bank") == Account { holders: ["ben"] }
}

test "an account that has no way in needs no confirmation" {
  var club =
    club_of(["member ana", "account bank card", "recover bank with ana + card", "graduating ana"])
  expect say(edit club, "remove ana from bank") == "ok bank no longer relies on ana"
}

test "a graduate leaves only once nothing relies on them, and can be brought back without a token" {
  var club = graduating_club()
  expect say(edit club, "farewell ben") == "error ben isn't graduating"
  for account in ["domain", "mailbox"] {
    expect say(edit club, "farewell ana") == "error {account} still relies on ana"
    hand_over(edit club, account, "ben")
    _ = say(edit club, "remove ana from {account}")
  }

  for _ in 0..2 {
    expect say(edit club, "farewell ana", user: "ben") == "ok ana has graduated"
  }

  for line in ["holds ana domain", "recover domain with ana", "graduating ana", "rehearse ana"] {
    expect say(edit club, line, user: "ben") == "error ana has graduated"
  }

  expect not say(edit club, "show", user: "ben").contains("ana")
  expect say(edit club, "member ana", user: "ben", tokens: ["ben", "cleo"]) == "ok noted"
  expect club.is_staying("ana")
}

test "of several graduates who still have tokens, the refusal names the first by name" {
  var club = club_of(["member zoe eve abe ben", "graduating zoe eve abe"])
  for name in ["zoe", "eve", "abe"] { _ = say(edit club, "farewell {name}") }
  expect say(edit club, "member Zoe ben abe Eve", tokens: ["ana", "zoe", "eve", "ben"])
    == "error eve has graduated, so take their token off the server first"
}

test "a graduate's name can't be freed by forgetting it, or by giving it to an account" {
  var club = club_of(["member ana ben", "graduating ben"])
  _ = say(edit club, "farewell ben")
  (line, reason) = each(
    ("forget member ben", "ben has graduated"),
    ("forget graduating ben", "ben has graduated"),
    ("account ben", "ben has graduated, so an account can't have their name"),
  )
  expect say(edit club, line) == "error {reason}"
}

test "a graduate's token is a member line's first fault, and the others come in the line's order" {
  var club = club_of(["member ana ben", "account bank", "graduating ben"])
  expect say(edit club, "farewell ben") == "ok ben has graduated"
  (names, reason) = each(
    ("bank dev\u{200b} ben", "ben has graduated, so take their token off the server first"),
    ("bank dev\u{200b}", "bank is already an account"),
    (
      "dev\u{200b} bank",
      "the name dev\u{200b} has an invisible character, so type it and don't paste it",
    ),
  )
  expect say(edit club, "member {names}") == "error {reason}"
}

// It has 500 members, counting m1, who has had their farewell.
fn full_club() -> Club {
  var club =
    club_of(["member ben {List.filled_by(499, i => "m{i + 1}").join(" ")}", "graduating m1"])
  expect say(edit club, "farewell m1", user: "op") == "ok m1 has graduated"
  club
}

test "a graduate keeps their place among the 500, until they're brought back and forgotten" {
  var club = full_club()
  expect say(edit club, "show", user: "op").ends_with("\nok 499 members, 0 accounts")
  for (line, reply) in [
    ("member dev", "error there's room for only 500 members"),
    ("member m1", "ok noted"),
    ("forget member m1", "ok forgotten"),
    ("member dev", "ok noted"),
  ] {
    expect say(edit club, line, user: "op") == reply
  }
}

test "each kind of fact can be taken back" {
  var club = chess_club()
  line = each(
    "member dev eve",
    "account wiki",
    "graduating ben",
    "holds ben domain mailbox",
    "recover domain with ben + website",
  )
  expect say(edit club, line) == "ok noted"
  expect say(edit club, "forget {line}") == "ok forgotten" and club == chess_club()
}

test "a correction warns of the accounts that it strands" {
  var club = chess_club()
  expect say(edit club, "forget holds ana domain") == "ok forgotten"
  expect say(edit club, "forget holds ana mailbox") == """
      Warning: website now has no way in
      Warning: domain now has no way in
      Warning: mailbox now has no way in
    ok forgotten
    """
}

test "a correction can't get around the checklist, or leave a name dangling" {
  var club = graduating_club()
  _ = say(edit club, "recover website with ana + ben")
  _ = say(edit club, "account codes")
  _ = say(edit club, "recover domain with codes")
  use_the_checklist = "ana is graduating, so follow the checklist, or first: forget graduating ana"
  (line, reason) = each(
    ("holds ana domain", use_the_checklist),
    ("recover website with ben + ana", use_the_checklist),
    ("member ana", use_the_checklist),
    (
      "account website",
      "website relies on a graduate, so follow the checklist, or first forget that they're graduating",
    ),
    ("member ben", "website still relies on ben"),
    ("account codes", "domain still relies on codes"),
    ("holds ben domain", "ben doesn't hold domain"),
    ("recover website with ben", "website has no such recovery"),
    ("graduating ben", "ben isn't graduating"),
  )
  expect say(edit club, "forget {line}") == "error {reason}"
}

test "a line's accounts are forgotten in order, so one has to come before those that it needs" {
  var club =
    club_of(["member ana ben", "account bank card", "recover card with bank", "holds ben bank"])
  expect say(edit club, "forget account bank card", user: "op") == "error card still relies on bank"
  expect say(edit club, "forget account card bank", user: "op") == "ok forgotten"
}

test "a successor who loses access has to confirm again, as does one whose handover was called off" {
  var club = graduating_club()
  hand_over(edit club, "domain", "ben")
  line = each("holds ben domain", "graduating ana")
  expect say(edit club, "forget {line}") == "ok forgotten"
  expect say(edit club, line) == "ok noted"
  expect say(edit club, "remove ana from domain").ends_with("has to confirm domain first")
}

test "a line that repeats a name can be taken back" {
  var club = chess_club()
  line =
    each("member Dev eve dev", "account wiki wiki", "graduating ben ben", "holds ben domain domain")
  expect say(edit club, line) == "ok noted"
  expect say(edit club, "forget {line}") == "ok forgotten" and club == chess_club()
}

test "a vital account can't be forgotten, nor the rest of its line, until its mark has been" {
  var club = club_of(["member ben", "account wiki bank", "holds ben wiki bank", "vital bank"])
  shown = say(edit club, "show")
  expect say(edit club, "forget account wiki bank")
    == "error bank is vital, so first: forget vital bank"
  expect say(edit club, "show") == shown and shown.ends_with("\nok 1 member, 2 accounts")

  for line in ["forget vital bank", "forget account wiki bank"] {
    expect say(edit club, line) == "ok forgotten"
  }

  expect say(edit club, "show") == "  member ben\nok 1 member, 0 accounts"
}

test "an account's other refusals come before its mark's, and the first account at fault is named" {
  var club = vital_club()
  for line in ["account codes safe", "vital codes safe", "recover chat with codes"] {
    expect say(edit club, line) == "ok noted"
  }

  (names, reason) = each(
    (
      "bank safe",
      "bank relies on a graduate, so follow the checklist, or first forget that they're graduating",
    ),
    ("codes safe", "chat still relies on codes"),
    ("wiki safe", "wiki isn't an account"),
    ("safe bank", "safe is vital, so first: forget vital safe"),
  )
  expect say(edit club, "forget account {names}") == "error {reason}"
}

// ## Deputies

test "a deputy is refused wherever a successor would be, and without a mark or a second member" {
  var club = vital_club()
  for line in ["account wiki", "vital wiki"] { expect say(edit club, line) == "ok noted" }
  expect say(edit club, "successor bank cleo") == "ok cleo is the successor for bank"
  for _ in 0..2 {
    expect say(edit club, "deputy bank ben") == "ok ben is the deputy for bank"
  }

  (line, reason) = each(
    ("deputy bank ana", "ana is graduating, so can't be a deputy"),
    ("deputy bank eve", "eve isn't a member"),
    ("deputy forum ben", "forum isn't an account"),
    ("deputy wiki ben", "wiki has no graduate to take over from"),
    ("deputy chat ben", "chat isn't marked as vital"),
    ("deputy bank cleo", "cleo is already the successor for bank"),
    ("successor bank ben", "ben is already the deputy for bank"),
    ("deputy bank", "write it as: deputy ACCOUNT MEMBER"),
    ("confirm bank", "only cleo, its successor, and ben, its deputy, can confirm bank"),
  )
  expect say(edit club, line) == "error {reason}"
}

test "a deputy can confirm even before there's a successor, and then holds the account" {
  var club = vital_club()
  _ = say(edit club, "deputy bank cleo")
  expect say(edit club, "confirm bank", user: "ben") == "error bank has no successor yet"
  expect say(edit club, "confirm bank", user: "cleo") == "ok cleo has confirmed access to bank"
  expect club.account("bank").holders == ["ana", "cleo"]
}

fn waiting(member: Name) -> Appointee? { Appointee { member, has_confirmed: false } }
fn confirmed(member: Name) -> Appointee? { Appointee { member, has_confirmed: true } }

test "when one role ends or is replaced, the other stays as it was" {
  var club = vital_club()
  for line in ["member dev", "successor bank ben", "deputy bank cleo"] { _ = say(edit club, line) }
  for user in ["ben", "cleo"] { _ = say(edit club, "confirm bank", user) }
  (lines, successor, deputy) = each<(Str, Appointee?, Appointee?)>(
    ("vital bank; deputy bank cleo; successor bank ben", confirmed("ben"), confirmed("cleo")),
    ("deputy bank dev", confirmed("ben"), waiting("dev")),
    ("deputy bank dev; deputy bank cleo", confirmed("ben"), waiting("cleo")),
    ("deputy bank dev; forget member dev", confirmed("ben"), none),
    ("graduating cleo", confirmed("ben"), none),
    ("forget holds cleo bank", confirmed("ben"), waiting("cleo")),
    ("forget vital bank; vital bank", confirmed("ben"), none),
    ("successor bank dev", waiting("dev"), confirmed("cleo")),
    ("graduating ben", none, confirmed("cleo")),
    ("forget holds ben bank", waiting("ben"), confirmed("cleo")),
    ("forget graduating ana; graduating ana", none, none),
    ("remove ana from bank", none, none),
  )
  for line in lines.split(';') { expect say(edit club, line).starts_with("ok") }
  bank = club.account("bank")
  expect bank.successor == successor and bank.deputy == deputy
  expect bank.holders.has("cleo") == (lines != "forget holds cleo bank")
}

// ## Renaming

fn mistyped_club() -> Club { club_of(mistyped_lines.map(line => line[..])) }

fn shows(edit club: Club, line: Str) -> Bool { say(edit club, "show").contains("  {line}\n") }

test "an account is renamed in its holdings and in the recoveries that need it" {
  var club = mistyped_club()
  expect say(edit club, "rename Domian to DOMAIN") == "ok domian is now domain"
  for line in ["holds ana domain", "recover domain with mailbox", "recover mailbox with domain"] {
    expect shows(edit club, line)
  }

  expect say(edit club, "show").ends_with("\nok 3 members, 3 accounts")
  rehearsal = say(edit club, "rehearse")
  expect rehearsal.contains("\n  CIRCLE  domain, mailbox:")
  expect rehearsal.ends_with("\nok 2 of 3 accounts would have no way in")
  expect say(edit club, "rename Domian to DOMAIN") == "error domian isn't a member or an account"
}

test "a new name takes its own place in order, and the old one is free" {
  var club = mistyped_club()
  expect say(edit club, "rename bne to zed") == "ok bne is now zed"
  expect shows(edit club, "recover bank with cleo + zed")
  expect say(edit club, "risks") == """
      Lost anyway: domian, mailbox
      Without cleo: bank (vital)
      Without zed: bank (vital)
    ok 1 of 3 accounts would rest on one member
    """

  shown = say(edit club, "show")
  expect say(edit club, "recover bank with zed + cleo") == "ok noted"
  expect say(edit club, "show") == shown
  expect say(edit club, "forget recover bank with zed + cleo") == "ok forgotten"
  expect say(edit club, "show") == shown.replace("  recover bank with cleo + zed\n", "")
  expect say(edit club, "account bne") == "ok noted"
}

test "a graduating member is still graduating, and still relied on, under a new name" {
  var club = mistyped_club()
  for line in ["member dve", "holds dve mailbox", "graduating dve"] {
    expect say(edit club, line).starts_with("ok")
  }

  expect say(edit club, "rename dve to dev") == "ok dve is now dev"
  expect shows(edit club, "graduating dev") and shows(edit club, "holds dev mailbox")
  expect say(edit club, "farewell dev") == "error mailbox still relies on dev"
}

test "a role is carried over to a new name, with its confirmation or without one" {
  var club = vital_club()
  for line in ["successor bank ben", "deputy bank cleo"] { _ = say(edit club, line) }
  user = each<Name>("ben", "cleo")
  _ = say(edit club, "confirm bank", user)
  for (old_name, new_name) in [("ben", "zed"), ("cleo", "abe"), ("bank", "treasury")] {
    expect say(edit club, "rename {old_name} to {new_name}", tokens: ["ana"]).starts_with("ok")
  }

  treasury = club.account("treasury")
  expect treasury.successor == if user == "ben" { confirmed("zed") } else { waiting("zed") }
  expect treasury.deputy == if user == "cleo" { confirmed("abe") } else { waiting("abe") }
}

test "a rename is refused for the first fault that it has" {
  var club = mistyped_club()
  shown = say(edit club, "show")
  usage = "write it as: rename OLD to NEW"
  bad_name = "a name has at most 64 bytes of UTF-8, and no +, comma or control character"
  (line, reason) = each(
    ("rename bne ben", usage),
    ("rename", usage),
    ("rename a+b to ben cleo", usage),
    ("forget rename bne to ben", "write it as: forget LINE"),
    ("rename bne to a+b", bad_name),
    ("rename a,b to cleo", bad_name),
    ("rename wiki to {"a".repeat(65)}", bad_name),
    ("rename wiki to cleo", "wiki isn't a member or an account"),
    ("rename wiki to ben\u{200b}", "wiki isn't a member or an account"),
    ("rename bne to cleo", "cleo is already a member"),
    ("rename bank to cleo", "cleo is already a member"),
    ("rename bne to ana", "ana is already a member"),
    ("rename bne to BNE", "bne is already a member"),
    ("rename bne to bank", "bank is already an account"),
    ("rename bank to bank", "bank is already an account"),
    ("rename bne to ben", "bne has a token, so change its name in TOKENS and restart first"),
  )
  expect say(edit club, line, tokens: usual_tokens + ["bne"]) == "error {reason}"
  expect say(edit club, "show") == shown
}

test "a rename can take an invisible character out of a name, but can't put one in" {
  name = Name("ben{each("\u{ad}", "\u{200b}", "\u{2060}", "\u{feff}")}")
  var club = mistyped_club()
  shown = say(edit club, "show")
  tokens = usual_tokens + ["bne"]
  expect say(edit club, "rename {each("bne", "bank")} to {name}", tokens: tokens)
    == "error the name {name} has an invisible character, so type it and don't paste it"
  expect say(edit club, "show") == shown

  club.members[name] = :staying  // An earlier build allowed this.
  expect say(edit club, "rename bne to {name}", tokens: tokens)
    == "error {name} is already a member"
  expect say(edit club, "rename {name} to ben") == "ok {name} is now ben"
}

test "a graduate can't be renamed, and only a member can take their name, once it has no token" {
  var club = club_of(["member ana bne ben", "account bank", "holds bne bank", "graduating ben"])
  _ = say(edit club, "farewell ben")
  expect say(edit club, "rename bne to ben", tokens: ["ana", "bne", "ben"])
    == "error ben has graduated, so take their token off the server first"

  tokens = each<List<Name>>(["ana", "bne", "ben"], ["ana", "bne"])
  expect say(edit club, "rename ben to zed", tokens: tokens) == "error ben has graduated"
  expect say(edit club, "rename bank to ben", tokens: tokens)
    == "error ben has graduated, so an account can't have their name"

  expect say(edit club, "rename bne to ben", tokens: ["ana", "bne"])
    == "error bne has a token, so change its name in TOKENS and restart first"
  expect say(edit club, "rename bne to ben", tokens: ["ana"]) == "ok bne is now ben"
  expect club == club_of(["member ana ben", "account bank", "holds ben bank"])
}

test "a member who takes a graduate's name frees a place among the 500" {
  var club = full_club()
  expect say(edit club, "rename m2 to m1", user: "op") == "ok m2 is now m1"
  expect say(edit club, "member dev", user: "op") == "ok noted"
  expect say(edit club, "show", user: "op").ends_with("\nok 500 members, 0 accounts")
}
