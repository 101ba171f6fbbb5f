// Lets a test type at a club as a maintainer would, with no server.
import ./club { Club }
import ./commands
import ./names { Name }
import ./protocol
import ./queries

// Op has a token but isn't a member, and so never graduates.
pub const usual_tokens: List<Name> = ["ana", "ben", "cleo", "op"]

// Returns the reply as it would be sent, without its last newline. `tokens` has the names that have
// one, as TOKENS would.
pub fn say(edit club: Club, line: Str, user: Name = "ana", tokens: [Name] = usual_tokens) -> Text {
  expect tokens.has(user)
  var draft = copy club
  reply = match protocol.parse(line) {
    :query(query) => queries.run(club, user, query)
    :command(command) => commands.run(edit draft, user, command, Set.of(tokens))
  } catch refusal {
    return "error {refusal.explain()}"
  }

  club = draft
  reply.to_wire().trim_end()
}

// Returns the command that a numbered line of the checklist says to type.
pub fn command_in(line: Str) -> Text {
  command = line.cut_last(':').1 else panic("each numbered line ends with its command")
  command.trim()
}

pub fn club_of(lines: [Str]) -> Club {
  var club = Club(Map(), Map())
  for line in lines { expect say(edit club, line) == "ok noted" }
  club
}

// The spec's club. Its website depends on a domain, whose password reset goes to a mailbox on that
// same domain.
pub fn chess_club() -> Club {
  club_of([
    "member ana ben cleo",
    "account website domain mailbox",
    "holds ana domain mailbox",
    "recover website with domain",
    "recover domain with mailbox",
    "recover mailbox with domain",
  ])
}

// Ana is graduating, and is the only holder of a vital bank.
pub const bank_lines: List<Text> = [
  "member ana ben cleo",
  "account bank",
  "holds ana bank",
  "vital bank",
  "graduating ana",
]

// She alone holds an ordinary chat too.
pub const vital_lines: List<Text> = bank_lines + ["account chat", "holds ana chat"]

pub fn vital_club() -> Club { club_of(vital_lines.map(line => line[..])) }

pub fn graduating_club() -> Club {
  var club = chess_club()
  expect say(edit club, "graduating ana") == "ok noted"
  club
}

// Whoever typed this meant ben and domain.
pub const mistyped_lines: List<Text> = [
  "member ana bne cleo",
  "account bank domian mailbox",
  "holds ana bank domian",
  "recover mailbox with domian",
  "recover domian with mailbox",
  "recover bank with bne + cleo",
  "vital bank",
  "graduating ana",
]
