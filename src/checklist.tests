import ./helpers { chess_club, club_of, command_in, graduating_club, say, usual_tokens, vital_club }

test "the spec's club is handed over by its checklist, which shrinks as it's followed" {
  var club = graduating_club()
  expect say(edit club, "checklist") == """
      1. ben gets into domain (ask ana), then types: confirm domain
      2. cleo gets into mailbox (ask ana), then types: confirm mailbox
      3. Once ben has confirmed, take ana off domain, then type: remove ana from domain
      4. Once cleo has confirmed, take ana off mailbox, then type: remove ana from mailbox
      5. Once nothing relies on ana, type: farewell ana
    ok 5 steps left
    """

  _ = say(edit club, "confirm mailbox", user: "cleo")
  _ = say(edit club, "remove ana from mailbox")
  _ = say(edit club, "confirm domain", user: "ben")
  expect say(edit club, "checklist") == """
      1. ben has confirmed, so take ana off domain, then type: remove ana from domain
      2. Once nothing relies on ana, type: farewell ana
    ok 2 steps left
    """

  _ = say(edit club, "remove ana from domain")
  expect say(edit club, "checklist").ends_with("\nok 1 step left")
  _ = say(edit club, "farewell ana")
  expect say(edit club, "checklist", user: "ben") == "ok nobody is graduating"
}

test "an account comes after those that can recover it" {
  var club = club_of([
    "member ana ben",
    "account app bank zone",
    "holds ana app zone",
    "recover app with bank",
    "recover bank with ana + zone",
    "graduating ana",
  ])
  expect say(edit club, "checklist") == """
      1. ben gets into zone (ask ana), then types: confirm zone
      2. ben gets into bank (recover it with ana + zone), then types: confirm bank
      3. ben gets into app (ask ana), then types: confirm app
      4. Once ben has confirmed, take ana off zone, then type: remove ana from zone
      5. Once ben has confirmed, take ana off bank and its recoveries, then type: remove ana from bank
      6. Once ben has confirmed, take ana off app, then type: remove ana from app
      7. Once nothing relies on ana, type: farewell ana
    ok 7 steps left
    """
}

test "a choice that was made stands, and otherwise someone who holds the account is preferred" {
  var club = graduating_club()
  _ = say(edit club, "holds cleo website domain mailbox")
  _ = say(edit club, "successor mailbox ben")
  expect say(edit club, "checklist").lines()[..2] == [
    "  1. cleo gets into domain (with their own sign-in), then types: confirm domain",
    "  2. ben gets into mailbox (ask ana or cleo), then types: confirm mailbox",
  ]
}

// Ana graduates from the club that the lines describe, whose members all have tokens. Returns who
// takes over what, in the checklist's order.
fn appointees_in(lines: [Str]) -> List<Text> {
  var club = club_of([])
  for line in lines + ["graduating ana"] { expect say(edit club, line).starts_with("ok") }
  tokens = club.members.keys()
  say(edit club, "checklist", tokens: tokens).lines().filter_map(line => {
    [_, member, "gets", "into", account, ..] = line.words().list() else return none
    "{member} for {account}"
  })
}

test "the holder with the fewest accounts is preferred to the first by name" {
  expect appointees_in([
    "member ana ben eve",
    "account domain",
    "holds ana domain",
    "holds eve domain",
    "holds ben domain",
    "account chat",
    "holds ben chat",
  ]) == ["eve for domain"]
}

test "a holder is preferred to a member who has fewer accounts" {
  expect appointees_in([
    "member ana ben cleo eve",
    "account domain",
    "holds ana domain",
    "holds eve domain",
    "holds cleo domain",
  ]) == ["cleo for domain"]
}

test "an account that a member both holds and takes over counts once" {
  expect appointees_in([
    "member ana ben eve",
    "account domain mailbox",
    "recover domain with mailbox",
    "holds ana domain mailbox",
    "holds eve domain mailbox",
    "holds ben domain mailbox",
  ]) == ["ben for mailbox", "ben for domain"]
}

test "a holding that's forgotten and described again doesn't lose its holder a tie" {
  expect appointees_in([
    "member ana ben eve",
    "account domain",
    "holds ana domain",
    "holds ben domain",
    "holds eve domain",
    "forget holds ben domain",
    "holds ben domain",
  ]) == ["ben for domain"]
}

test "names are compared byte by byte, as they're printed" {
  (later, first) = each(
    ("Eve", "ben"),
    ("benji", "ben"),
    ("ben2", "ben10"),
    ("émile", "zoe"),
    ("𠮷", "﨑"),  // UTF-16 has these two the other way around.
  )
  expect appointees_in([
    "member ana {later} {first}",
    "account domain",
    "holds ana domain",
    "holds {later} domain",
    "holds {first} domain",
  ]) == ["{first} for domain"]
}

test "the checklist warns of accounts that no handover can save" {
  var club =
    club_of(["member ana", "account bank card", "recover bank with ana + card", "graduating ana"])
  expect say(edit club, "checklist") == """
      No way in even now, so ask their providers before anyone leaves: bank, card
      1. If it can't be saved, give up on bank with: remove ana from bank
      2. Once nothing relies on ana, type: farewell ana
    ok 2 steps left
    """
}

test "there's no checklist if everyone is graduating" {
  var club = chess_club()
  _ = say(edit club, "graduating ana ben cleo")
  expect say(edit club, "checklist") == "error nobody is staying to take over domain"
}

test "a graduate who follows their own checklist isn't signed out before its end" {
  var club = club_of(["member ana ben dev", "graduating ana dev"])
  steps = say(edit club, "checklist", user: "ana").lines().map(line => "{line}")
  for step in steps[..2] {
    expect say(edit club, command_in(step), user: "ana").starts_with("ok")
  }

  expect say(edit club, "show", user: "ben") == "  member ben\nok 1 member, 0 accounts"
}

test "those who need a token are named just before step 1, and only until they've confirmed" {
  var club = club_of([
    "member ana zoe ben cleo",
    "account app bank card",
    "holds ana app bank",
    "graduating ana",
  ])
  for line in ["successor app zoe", "successor bank ben"] {
    expect say(edit club, line, user: "cleo", tokens: ["cleo"]).starts_with("ok")
  }

  expect say(edit club, "checklist", user: "cleo", tokens: ["cleo"]).lines()[..3] == [
    "  No way in even now, so ask their providers before anyone leaves: card",
    "  No token yet, so they can't confirm until they have one: ben, zoe",
    "  1. zoe gets into app (ask ana), then types: confirm app",
  ]

  // Zoe has a token for just long enough to confirm.
  expect say(edit club, "confirm app", user: "zoe", tokens: ["cleo", "zoe"]).starts_with("ok")
  expect say(edit club, "checklist", user: "cleo", tokens: ["cleo"]).lines()[1]
    == "  No token yet, so they can't confirm until they have one: ben"
}

// ## Vital accounts

test "a vital account is handed to two members, and then rests on neither" {
  var club = vital_club()
  expect say(edit club, "checklist") == """
      1. ben gets into bank (ask ana), then types: confirm bank
      2. cleo gets into bank (ask ana), then types: confirm bank
      3. ben gets into chat (ask ana), then types: confirm chat
      4. Once ben and cleo have confirmed, take ana off bank, then type: remove ana from bank
      5. Once ben has confirmed, take ana off chat, then type: remove ana from chat
      6. Once nothing relies on ana, type: farewell ana
    ok 6 steps left
    """

  for (user, line) in [
    ("ben", "confirm bank"),
    ("cleo", "confirm bank"),
    ("ben", "confirm chat"),
    ("op", "remove ana from bank"),
    ("op", "remove ana from chat"),
    ("op", "farewell ana"),
  ] {
    expect say(edit club, line, user).starts_with("ok")
  }

  expect say(edit club, "risks", user: "op")
    == "  Without ben: chat\nok 1 of 2 accounts would rest on one member"
}

test "a deputy who was chosen first stays, and the successor is someone else" {
  var club = vital_club()
  expect say(edit club, "deputy bank ben") == "ok ben is the deputy for bank"
  for line in ["successor bank ben", "deputy chat ben", "deputy bank ana"] {
    expect say(edit club, line).starts_with("error")
  }

  expect say(edit club, "checklist").lines()[..4] == [
    "  1. cleo gets into bank (ask ana), then types: confirm bank",
    "  2. ben gets into bank (ask ana), then types: confirm bank",
    "  3. ben gets into chat (ask ana), then types: confirm chat",
    "  4. Once cleo and ben have confirmed, take ana off bank, then type: remove ana from bank",
  ]

  // The successor is still the one who's waited for, and named first.
  expect say(edit club, "confirm bank", user: "ben").starts_with("ok")
  expect say(edit club, "remove ana from bank") == "error cleo has to confirm bank first"
  expect say(edit club, "checklist").contains("3. Once cleo and ben have confirmed, take ana")
}

test "a mark in mid-handover makes the graduate wait for a deputy, until it's forgotten" {
  var club =
    club_of(["member ana ben cleo", "account bank chat", "holds ana bank chat", "graduating ana"])
  _ = say(edit club, "checklist")
  expect say(edit club, "confirm bank", user: "ben").starts_with("ok")
  expect say(edit club, "vital bank") == "ok noted"
  expect say(edit club, "remove ana from bank") == "error a deputy has to confirm bank first"
  steps = say(edit club, "checklist")
  expect steps.starts_with("  1. cleo gets into bank (ask ana or ben), then types: confirm bank\n")
  expect steps.ends_with("\nok 5 steps left")

  expect say(edit club, "forget vital bank") == "ok forgotten"
  expect say(edit club, "confirm bank", user: "cleo")
    == "error only ben, its successor, can confirm bank"
  expect say(edit club, "remove ana from bank") == "ok bank no longer relies on ana"
}

test "with one member staying the checklist chooses nobody, until there's a second" {
  var club = vital_club()
  _ = say(edit club, "graduating cleo")
  expect say(edit club, "checklist")
    == "error bank is vital, so it needs two members who are staying"
  expect say(edit club, "confirm bank", user: "ben") == "error bank has no successor yet"

  _ = say(edit club, "member abe")
  steps = say(edit club, "checklist")
  expect steps.lines()[..4] == [
    "  No token yet, so they can't confirm until they have one: abe",
    "  1. ben gets into bank (ask ana), then types: confirm bank",
    "  2. abe gets into bank (ask ana), then types: confirm bank",
    "  3. ben gets into chat (ask ana), then types: confirm chat",
  ]
  expect steps.ends_with("\nok 7 steps left")
}

test "that refusal doesn't stop another account from being handed over" {
  var club = club_of([
    "member ana ben",
    "account bank wiki",
    "holds ana bank wiki",
    "vital bank",
    "graduating ana",
  ])
  for (user, line, reply) in [
    ("op", "checklist", "error bank is vital, so it needs two members who are staying"),
    ("op", "successor wiki ben", "ok ben is the successor for wiki"),
    ("ben", "confirm wiki", "ok ben has confirmed access to wiki"),
    ("op", "remove ana from wiki", "ok wiki no longer relies on ana"),
  ] {
    expect say(edit club, line, user) == reply
  }
}

test "that refusal names the first account by name that needs both roles" {
  var club = club_of([
    "member ana ben",
    "account zone bank app art",
    "holds ana zone",
    "holds ben art",
    "recover bank with ana + zone",
    "recover app with ana + app",
    "vital zone bank app art",
    "graduating ana",
  ])
  expect say(edit club, "checklist")
    == "error bank is vital, so it needs two members who are staying"

  // The marks that are left ask nothing, since one account has no way in and the other no graduate.
  _ = say(edit club, "forget vital zone bank")
  expect say(edit club, "checklist").ends_with("\nok 6 steps left")
  expect say(edit club, "remove ana from app") == "ok app no longer relies on ana"
}

test "a deputy who turns out to be graduating is replaced, and comes off with the others" {
  var club = vital_club()
  _ = say(edit club, "checklist")
  for user in ["ben", "cleo"] {
    expect say(edit club, "confirm bank", user).starts_with("ok")
  }

  for line in ["member dev", "graduating cleo"] { expect say(edit club, line) == "ok noted" }
  expect say(edit club, "remove ana from bank") == "error a deputy has to confirm bank first"
  steps = say(edit club, "checklist", tokens: usual_tokens + ["dev"]).lines()
  expect steps[0].starts_with("  1. dev gets into bank") and steps[6] == "ok 6 steps left"
  expect steps[2]
    == "  3. Once ben and dev have confirmed, take ana, cleo off bank, then type: remove ana cleo from bank"
}

test "a deputy is chosen straight after the successor, and that counts toward their accounts" {
  expect appointees_in([
    "member ana ben cleo dev",
    "account bank chat wiki",
    "holds ana bank chat wiki",
    "holds cleo bank",
    "vital bank",
  ]) == ["cleo for bank", "ben for bank", "dev for chat", "ben for wiki"]
}

test "only the one who holds the account is told to use their own sign-in" {
  var club = vital_club()
  for line in ["holds cleo bank", "successor bank ben"] { _ = say(edit club, line) }
  expect say(edit club, "checklist").lines()[..2] == [
    "  1. ben gets into bank (ask ana or cleo), then types: confirm bank",
    "  2. cleo gets into bank (with their own sign-in), then types: confirm bank",
  ]
}

// ## Vital accounts that the steps leave with one member

const exposed_heading = "  Vital, but would still rest on one member after these steps:"

test "the checklist names a vital account that only a mailbox opens, until that's vital too" {
  var club = club_of([
    "member ana ben cleo",
    "account bank mail",
    "holds ana mail",
    "recover bank with mail",
    "vital bank",
    "graduating ana",
  ])
  expect say(edit club, "checklist") == """
      1. ben gets into mail (ask ana), then types: confirm mail
      2. Once ben has confirmed, take ana off mail, then type: remove ana from mail
      3. Once nothing relies on ana, type: farewell ana
      Vital, but would still rest on one member after these steps: bank
    ok 3 steps left
    """

  expect say(edit club, "vital mail") == "ok noted"
  expect say(edit club, "checklist") == """
      1. ben gets into mail (ask ana), then types: confirm mail
      2. cleo gets into mail (ask ana), then types: confirm mail
      3. Once ben and cleo have confirmed, take ana off mail, then type: remove ana from mail
      4. Once nothing relies on ana, type: farewell ana
    ok 4 steps left
    """
}

test "it names them in order, if they have a way in and someone is graduating, and takes no step" {
  var club = club_of([
    "member ana ben cleo",
    "account wiki bank old chat",
    "holds ben wiki bank",
    "holds ana chat",
    "vital wiki bank old",
  ])
  expect say(edit club, "checklist") == "ok nobody is graduating"

  expect say(edit club, "graduating ana") == "ok noted"
  shown = say(edit club, "show")
  expect say(edit club, "checklist").ends_with("\n{exposed_heading} bank, wiki\nok 3 steps left")
  expect say(edit club, "show") == shown

  expect say(edit club, "holds cleo wiki") == "ok noted"
  expect say(edit club, "checklist").ends_with("\n{exposed_heading} bank\nok 3 steps left")
}

test "a successor who has no step isn't counted on, and an account that needs two is named once" {
  var club = club_of([
    "member ana ben cleo",
    "account bank card safe lost",
    "holds ben bank",
    "recover card with ana + lost",
    "recover bank with card",
    "recover safe with ben + cleo",
    "vital bank safe",
    "graduating ana",
  ])

  // The card has no way in, so the checklist gives it up.
  expect say(edit club, "successor card cleo").starts_with("ok")
  expect say(edit club, "checklist").ends_with("\n{exposed_heading} bank, safe\nok 2 steps left")
}
