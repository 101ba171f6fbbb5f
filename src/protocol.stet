// Reads a line as a request, and writes a reply as lines.
import ./club { Command, Fact }
import ./names { Name }
import ./refusal { Refusal }

pub type Query = help | show | rehearse(without: List<Name>) | risks

pub type Request = query(Query) | command(Command)

// Whether the reply can be as large as the club.
pub fn Request.is_for_a_report(self) -> Bool {
  self is :query(:show) | :query(:rehearse(_)) | :query(:risks) | :command(:checklist)
}

data Usage { form: Text, meaning: Text }

const usages: List<Usage> = [
  Usage { form: "member NAME...", meaning: "these people are in the club" },
  Usage { form: "account NAME...", meaning: "the club has these accounts or credentials" },
  Usage { form: "holds MEMBER ACCOUNT...", meaning: "this member can get into these alone" },
  Usage {
    form: "recover ACCOUNT with NAME + NAME...",
    meaning: "these members and accounts, all together, can recover it",
  },
  Usage { form: "vital ACCOUNT...", meaning: "two people have to take each of these over" },
  Usage { form: "graduating MEMBER...", meaning: "these members will be leaving" },
  Usage { form: "forget LINE", meaning: "take back a line of any kind above" },
  Usage {
    form: "rename OLD to NEW",
    meaning: "correct a member's or an account's name everywhere",
  },
  Usage { form: "show", meaning: "list all that has been described" },
  Usage {
    form: "rehearse [MEMBER...]",
    meaning: "see what's lost without the graduates, and these",
  },
  Usage { form: "risks", meaning: "see what would rest on one member, without the graduates" },
  Usage {
    form: "checklist",
    meaning: "choose any missing successors and deputies, and list the steps left",
  },
  Usage { form: "successor ACCOUNT MEMBER", meaning: "choose who takes it over" },
  Usage { form: "deputy ACCOUNT MEMBER", meaning: "choose who else takes a vital account over" },
  Usage {
    form: "confirm ACCOUNT",
    meaning: "as its successor or deputy, say that you've got in yourself",
  },
  Usage { form: "remove MEMBER... from ACCOUNT", meaning: "say that these graduates are off it" },
  Usage { form: "farewell MEMBER", meaning: "let a graduate go, once nothing relies on them" },
  Usage { form: "help", meaning: "list these commands" },
  Usage { form: "quit", meaning: "leave the console" },
]

pub fn help() -> Reply {
  Reply {
    lines: usages.map(usage => "{usage.form.pad_end(37)}{usage.meaning}"),
    summary: "give names only, and never a password or a code",
  }
}

// The token is all the rest of a `login` line, so it may have spaces inside it.
pub fn token_in(line: Str) -> Str? {
  [verb, _, ..] = line.words().list() else return none
  if not verb.equals_no_case_ascii("login") { return none }
  line.trim()[verb.size..].trim()
}

pub fn parse(line: Str) -> Request fails Refusal {
  lowered = line.lower_ascii()
  words = lowered.words().list()
  match words {
    ["help"] => :query(:help)
    ["show"] => :query(:show)
    ["rehearse", ..] => :query(:rehearse(names_of(words[1..])))
    ["risks"] => :query(:risks)
    ["forget", ..] => {
      // The usage of the line itself would tell the user to assert what they want forgotten.
      facts = parse_facts(words[1..]) catch :usage(_) | :unknown_command { fail misuse_of(words) }
      :command(:forget(facts))
    }
    ["rename", old_name, "to", new_name] => :command(:rename(name_of(old_name), name_of(new_name)))
    ["checklist"] => :command(:checklist)
    ["successor", account, member] => {
      :command(:step(:choose(name_of(account), :successor, name_of(member))))
    }
    ["deputy", account, member] =>
      :command(:step(:choose(name_of(account), :deputy, name_of(member))))
    ["confirm", account] => :command(:step(:confirm(name_of(account))))
    ["remove", _, .., "from", account] => {
      :command(:step(:remove(names_of(words[1..words.size - 2]), name_of(account))))
    }
    ["farewell", member] => :command(:step(:farewell(name_of(member))))
    else => :command(:describe(parse_facts(words)))
  }
}

fn parse_facts(words: [Str]) -> List<Fact> fails Refusal {
  match words {
    ["member", _, ..] => names_of(words[1..]).map(name => Fact.member(name))
    ["graduating", _, ..] => names_of(words[1..]).map(name => Fact.graduating(name))
    ["account", _, ..] => names_of(words[1..]).map(name => Fact.account(name))
    ["vital", _, ..] => names_of(words[1..]).map(name => Fact.vital(name))
    ["holds", member, _, ..] => names_of(words[2..]).map(name => Fact.holds(name_of(member), name))
    ["recover", account, "with", ..] => {
      // Without its plus signs, a list could be read as a choice.
      needs = words[3..].join(" ")
      parts = needs.split('+').map(part => part.trim())
      if parts.any(part => part.is_empty() or part.has(' ')) { fail misuse_of(words) }
      [:recover(name_of(account), names_of(parts))]
    }
    else => fail misuse_of(words)
  }
}

fn misuse_of(words: [Str]) -> Refusal {
  match usages.first_where(usage => usage.form.words().first() == words.first()) {
    some(usage) => :usage(usage.form)
    none => :unknown_command
  }
}

// A name that's repeated counts once.
fn names_of(words: [Str]) -> List<Name> { Set.of(words.map(word => name_of(word))).keys() }

fn name_of(word: Str) -> Name { names.parse(word) else fail Refusal.bad_name }

pub data Reply { lines: List<Text> = [], summary: Text }

// Only a reply's last line starts at the margin, which is how a script finds its end.
pub fn Reply.to_wire(self) -> Text {
  var wire = ""
  for line in @lines { wire.add("  {line}\n") }
  wire + "ok {@summary}\n"
}

pub fn error_line(reason: Str) -> Text { "error {reason}\n" }
