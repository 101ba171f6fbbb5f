// Words what the console shows about a club.
import ./access { Way, ways_in }
import ./accounts { Account, Recovery, Role }
import ./checklist { Item }
import ./club { Club }
import ./names { Name }
import ./protocol { Reply }
import ./rehearsal { Rehearsal }
import ./risks { Risks }

// Lists the club as the commands that would describe it again.
pub fn description(club: Club) -> Reply {
  present = club.present()
  var lines = present.map(name => "member {name}")
  for name, standing in club.members {
    if standing is :graduating { lines.push("graduating {name}") }
  }

  for name, _ in club.accounts { lines.push("account {name}") }
  for name, account in club.accounts {
    if account.is_vital { lines.push("vital {name}") }
  }

  for name, account in club.accounts {
    for holder in account.holders { lines.push("holds {holder} {name}") }
    for recovery in account.recoveries { lines.push("recover {name} with {recovery.spelled()}") }
  }

  members = present.size.with_noun("member", "members")
  Reply { lines, summary: "{members}, {club.accounts.size.with_noun("account", "accounts")}" }
}

// ## Rehearsals

// The bad news comes first.
pub fn outcome(club: Club, rehearsal: Rehearsal) -> Reply {
  var lost = List<Text>(), safe = List<Text>()
  for name, account in club.accounts {
    match rehearsal.fates[name] {
      :kept => {
        holders = account.holders.filter(holder => rehearsal.has(holder))
        safe.push("kept    {name}: held by {holders.join(", ")}")
      }
      :regained(recovery) => safe.push("regain  {name}: recover it with {recovery.spelled()}")
      :lost => lost.push("LOST    {name}: {why_lost(account, rehearsal)}")
      :lost_already => lost.push("LOST    {name} (already): {why_lost(account, rehearsal)}")
    }
  }

  absent = club.present().difference(rehearsal.remaining).keys()
  heading = if absent.is_empty() {
    "Nobody is graduating, so this is the club today:"
  } else {
    "Without {absent.join(", ")}:"
  }

  circles = rehearsal.circles(club).map(circle => circle_line(club, circle))
  Reply {
    lines: [heading] + lost + circles + safe,
    summary: "{lost.size} of {club.accounts.size.with_noun("account", "accounts")} would have no way in",
  }
}

fn why_lost(account: Account, rehearsal: Rehearsal) -> Text {
  holding = if account.holders.is_empty() {
    "nobody holds it"
  } else {
    "held only by {account.holders.join(", ")}"
  }

  if account.recoveries.is_empty() { return "{holding}, and it has no recovery" }
  gaps = account.recoveries.map(recovery => missing_needs(recovery, rehearsal).join(" + "))
  "{holding}, and recovery lacks {Set.of(gaps).keys().join(", or else ")}"
}

fn missing_needs(recovery: Recovery, rehearsal: Rehearsal) -> List<Name> {
  recovery.needs().filter(need => not rehearsal.has(need))
}

fn circle_line(club: Club, circle: [Name]) -> Text {
  is_closed = circle.all(name => {
    club.accounts[name].recoveries.all(recovery => recovery.accounts.any(need => circle.has(need)))
  })

  "CIRCLE  {circle.join(", ")}: {circle_wording(is_closed, is_alone: circle.size == 1)}"
}

table circle_wording(is_closed: Bool, is_alone: Bool) -> Str {
  true  | true  => "recovering it takes itself"
  true  | false => "recovering any of these takes another of them"
  false | true  => "it has a recovery that takes itself, and no other works"
  false | false => "each has a recovery that takes another of them, and no other works"
}

// ## Risks

pub fn risk_list(club: Club, risks: Risks) -> Reply {
  var lines = List<Text>(), at_risk = Set<Name>()
  if not risks.lost_anyway.is_empty() {
    lines.push("Lost anyway: {with_marks(club, risks.lost_anyway)}")
  }

  for risk in risks.by_member {
    lines.push("Without {risk.member}: {with_marks(club, risk.accounts)}")
    at_risk.extend(risk.accounts)
  }

  accounts = club.accounts.size.with_noun("account", "accounts")
  Reply { lines, summary: "{at_risk.size} of {accounts} would rest on one member" }
}

fn with_marks(club: Club, names: [Name]) -> Text {
  names
    .map(name => if club.accounts[name].is_vital { "{name} (vital)" } else { "{name}" })
    .join(", ")
}

// ## Checklists

// Each item ends with the command that records it. To a user, it's a step.
pub fn numbered_items(club: Club, items: [Item], tokenless: [Name], exposed: [Name]) -> Reply {
  if items.is_empty() { return Reply { summary: "nobody is graduating" } }

  ways = ways_in(club.accounts, club.present())
  var lines = List<Text>()
  lost = club.accounts.keys().filter(name => not ways.has(name))
  if not lost.is_empty() {
    lines.push("No way in even now, so ask their providers before anyone leaves: {lost.join(", ")}")
  }

  if not tokenless.is_empty() {
    lines.push("No token yet, so they can't confirm until they have one: {tokenless.join(", ")}")
  }

  for index, item in items { lines.push("{index + 1}. {instruction(club, ways, item)}") }

  if not exposed.is_empty() {
    lines.push("Vital, but would still rest on one member after these steps: {exposed.join(", ")}")
  }

  // There can be over a thousand, and `with_noun` would put a comma in that.
  Reply { lines, summary: "{items.size} {if items.size == 1 { "step" } else { "steps" }} left" }
}

fn instruction(club: Club, ways: Map<Name, Way>, item: Item) -> Text {
  match item {
    :confirm(name, role) => {
      account = club.accounts[name]
      member = member_in(account, role)
      how = how_to_get_in(account, member, ways[name])
      "{member} gets into {name} ({how}), then types: confirm {name}"
    }
    :remove(members, name) => {
      command = "remove {members.join(" ")} from {name}"
      if not ways.has(name) {
        return "If it can't be saved, give up on {name} with: {command}"
      }

      "{removal(club, members, name)}, then type: {command}"
    }
    :farewell(member) => "Once nothing relies on {member}, type: farewell {member}"
  }
}

fn how_to_get_in(account: Account, member: Name, way: Way) -> Text {
  match way {
    :held if account.holders.has(member) => "with their own sign-in"
    :held => "ask {account.holders.join(" or ")}"
    :recovered(recovery) => "recover it with {recovery.spelled()}"
  }
}

fn removal(club: Club, members: [Name], name: Name) -> Text {
  account = club.accounts[name]
  takers = account.roles().map(role => member_in(account, role))
  confirmed = "{takers.join(" and ")} {if takers.size == 1 { "has" } else { "have" }} confirmed,"
  condition = if club.awaited_role(account) is none { "{confirmed} so" } else { "Once {confirmed}" }

  is_in_recovery = account.recoveries.any(recovery => recovery.needs_any_of(members))
  scope = if is_in_recovery { "{name} and its recoveries" } else { name }
  "{condition} take {members.join(", ")} off {scope}"
}

fn member_in(account: Account, role: Role) -> Name {
  account.chosen(role)?.member else panic("each role is filled before a checklist is shown")
}
