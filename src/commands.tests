import ./helpers { chess_club, club_of, say, vital_club }

test "show lists the commands that would describe the club again" {
  var club = chess_club()
  expect say(edit club, "recover Website with mailbox+ben") == "ok noted"
  shown = say(edit club, "show")
  expect shown == """
      member ana
      member ben
      member cleo
      account website
      account domain
      account mailbox
      recover website with domain
      recover website with ben + mailbox
      holds ana domain
      recover domain with mailbox
      holds ana mailbox
      recover mailbox with domain
    ok 3 members, 3 accounts
    """

  lines = shown.lines()
  expect club_of(lines[..lines.size - 1]) == club
}

test "show has each mark just after the accounts, until it's forgotten" {
  var club = vital_club()
  expect say(edit club, "vital chat wiki") == "error wiki isn't an account"
  expect say(edit club, "forget vital chat") == "error chat isn't marked as vital"
  for line in ["account wiki", "vital wiki", "forget vital wiki"] {
    expect say(edit club, line).starts_with("ok")
  }

  expect say(edit club, "show").lines()[4..] == [
    "  account bank",
    "  account chat",
    "  account wiki",
    "  vital bank",
    "  holds ana bank",
    "  holds ana chat",
    "ok 3 members, 3 accounts",
  ]
}

test "help lists the commands for vital accounts, with the mark among what can be forgotten" {
  var club = club_of([])
  verbs = say(edit club, "help").lines().map(line => "{line.words().list()[0]}")
  expect verbs.filter(verb => verb is "vital" | "forget" | "risks" | "deputy")
    == ["vital", "forget", "risks", "deputy"]
}

test "help lists rename just after forget" {
  var club = club_of([])
  expect say(edit club, "help").contains("any kind above\n  rename OLD to NEW  ")
}

test "saying something again changes nothing, whatever the order of a recovery's needs" {
  var club = chess_club()
  _ = say(edit club, "recover website with ben + mailbox + domain")
  before = copy club
  line = each(
    "member ana",
    "account domain",
    "holds ana domain",
    "recover website with domain + ben + mailbox + ben",
  )
  expect say(edit club, line) == "ok noted" and club == before
}

test "a description is refused if it's unclear, or names something unknown" {
  var club = chess_club()
  recover_usage = "write it as: recover ACCOUNT with NAME + NAME..."
  (line, reason) = each(
    ("member domain", "domain is already an account"),
    ("account ana", "ana is already a member"),
    (
      "member ana,ben",
      "a name has at most 64 bytes of UTF-8, and no +, comma or control character",
    ),
    ("holds eve domain", "eve isn't a member"),
    ("holds ana wiki", "wiki isn't an account"),
    ("holds ana", "write it as: holds MEMBER ACCOUNT..."),
    ("vital", "write it as: vital ACCOUNT..."),
    ("vital ana", "ana isn't an account"),
    ("forget holds ana", "write it as: forget LINE"),
    ("forget show", "write it as: forget LINE"),
    ("recover wiki with domain", "wiki isn't an account"),
    ("recover domain with phone", "phone isn't a member or an account"),
    ("recover domain with", recover_usage),
    ("recover domain with ben +", recover_usage),
    ("recover domain with ben or mailbox", recover_usage),
  )
  expect say(edit club, line) == "error {reason}"
}

test "accounts, recoveries and needs each stop at their limit" {
  all = List.filled_by(200, i => "a{i}")
  var club = club_of(["account {all.join(" ")}"])
  expect say(edit club, "account more") == "error there's room for only 200 accounts"

  expect say(edit club, "recover a0 with {all[..8].join("+")}") == "ok noted"
  expect say(edit club, "recover a0 with {all[..9].join("+")}")
    == "error there's room for only 8 needs in a recovery"

  for i in 0..10 { expect say(edit club, "recover a1 with a{i}") == "ok noted" }
  expect say(edit club, "recover a1 with a9") == "ok noted"
  expect say(edit club, "recover a1 with a10")
    == "error there's room for only 10 recoveries of an account"
}

test "a new name can't have an invisible character, wherever it is" {
  var club = club_of(["member ben", "account domain"])
  unseen = each("\u{ad}", "\u{200b}", "\u{2060}", "\u{feff}")
  name = each("ben{unseen}", "{unseen}domain", "be{unseen}n", "{unseen}")
  expect say(edit club, "{each("member", "account")} cleo {name}")
    == "error the name {name} has an invisible character, so type it and don't paste it"
  expect say(edit club, "show") == "  member ben\n  account domain\nok 1 member, 1 account"
}

test "a new name can have a joiner" {
  var club = club_of([])
  line = "{each("member", "account")} ی{each("\u{200c}", "\u{200d}")}ر"
  expect say(edit club, line) == "ok noted" and say(edit club, "show").starts_with("  {line}\n")
}

// Ben is staying, Ana is graduating, Dev has graduated, bank is an account and zed is free.
const every_kind_of_name: List<Name> = ["ben", "ana", "dev", "bank", "zed"]

test "what any refusal says of a name is true, whatever kind of name it was given" {
  var club = club_of(["member ana ben dev", "account bank", "holds ana bank", "graduating ana dev"])
  expect say(edit club, "farewell dev") == "ok dev has graduated"
  shown = say(edit club, "show")

  // Each command that `help` lists is tried with any name for its first blank, and any for the
  // rest.
  forms = say(edit club, "help").lines().map(line => "{line.trim().cut_text("  ").0}")
  tokens = each<List<Name>>(["op"], ["op", "ben", "ana", "dev"], every_kind_of_name + ["op"])
  for form in forms + forms.map(form => "forget {form}") {
    for first in every_kind_of_name {
      for rest in every_kind_of_name {
        var trial = copy club
        reply = say(edit trial, filled_in(form, first, rest), "op", tokens)
        said = reply.strip_prefix("error ") else continue
        name = said.cut(' ').0
        is_member = shown.contains("  member {name}\n")
        is_account = shown.contains("  account {name}\n")
        if said.contains(" is already a member") { expect is_member }
        if said.contains(" isn't a member") { expect not is_member }
        if said.contains(" is already an account") { expect is_account }
        if said.contains(" isn't an account") { expect not is_account }
        if said.contains(" has graduated") { expect name == "dev" }
      }
    }
  }
}

fn filled_in(form: Str, first: Name, rest: Name) -> Text {
  var words = List<Text>(), name = first
  for word in form.words() {
    if word == word.lower_ascii() {
      words.push(word)
    } else {
      words.push(name)
      name = rest
    }
  }

  words.join(" ")
}
