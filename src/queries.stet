// Answers the requests that only read the club.
import ./club { Club }
import ./protocol { Query, Reply }

pub fn run(club: Club, query: Query) -> Reply {
  match query {
    :help => Reply { lines: protocol.help.lines().map(line => "{line}"), summary: "help" }
    :show => show(club)
  }
}

// Lists the club as the commands that would describe it again.
fn show(club: Club) -> Reply {
  lines = club.members.map((name, _) => "member {name}")
  Reply { lines, summary: club.members.size.with_noun("member", "members") }
}
