// Answers the requests that only read the club.
import ./club { Club }
import ./protocol { Query, Reply }

pub fn run(club: Club, query: Query) -> Reply {
  match query {
    :help => protocol.help()
    :show => show(club)
  }
}

// Lists the club as the commands that would describe it again.
fn show(club: Club) -> Reply {
  var lines = club.members.map((name, _) => "member {name}")
  for name, _ in club.accounts { lines.push("account {name}") }
  for name, account in club.accounts {
    for holder in account.holders { lines.push("holds {holder} {name}") }
    for recovery in account.recoveries { lines.push("recover {name} with {recovery.spelled()}") }
  }

  members = club.members.size.with_noun("member", "members")
  Reply { lines, summary: "{members}, {club.accounts.size.with_noun("account", "accounts")}" }
}
