// Reads a line as a request, and writes a reply as lines.
import ./club { Fact }
import ./names { Name }
import ./refusal { Refusal }

pub type Query = help | show
pub type Command = describe(List<Fact>)
pub type Request = query(Query) | command(Command)

pub const help = """
  Describe the club. Give names only, and never a password or a code.
    member NAME...               these people are in the club
    show                         list all that has been described
  Leave with quit.
  """

pub fn parse(line: Str) -> Request fails Refusal {
  lowered = line.lower_ascii()
  words = lowered.words().list()
  match words {
    ["help"] => :query(:help)
    ["show"] => :query(:show)
    ["member", _, ..] => :command(:describe(words[1..].map(word => Fact.member(name_of(word)))))
    else => fail Refusal.unknown_command
  }
}

fn name_of(word: Str) -> Name { names.parse(word) else fail Refusal.bad_name }

pub data Reply { lines: List<Text> = [], summary: Text }

// Only a reply's last line starts at the margin, which is how a script finds its end.
pub fn Reply.to_wire(self) -> Text {
  var wire = ""
  for line in @lines { wire.add("  {line}\n") }
  wire + "ok {@summary}\n"
}

pub fn error_line(reason: Str) -> Text { "error {reason}\n" }
