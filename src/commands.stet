// Carries out the requests that change the club.
import ./access { ways_in }
import ./checklist { choose_successors, remaining_steps }
import ./club { Club, Fact, Step }
import ./names { Name }
import ./protocol { Command, Reply }
import ./reports

// If this fails, discard the club, since part of the command may have been carried out.
pub fn run(edit club: Club, user: Name, command: Command) -> Reply {
  // An open connection can outlast its user's graduation.
  club.check_maintainer(user)
  match command {
    :describe(facts) => {
      for fact in facts { club.describe(fact) }
      Reply { summary: "noted" }
    }
    :forget(facts) => forget(edit club, facts)
    :checklist => {
      choose_successors(edit club, user)
      reports.numbered_steps(club, remaining_steps(club))
    }
    :step(step) => {
      club.take_step(user, step)
      Reply { summary: what_was_done(user, step) }
    }
  }
}

// Warns of each account that the correction leaves with no way in.
fn forget(edit club: Club, facts: [Fact]) -> Reply {
  before = ways_in(club.accounts, club.present())
  for fact in facts { club.forget(fact) }

  after = ways_in(club.accounts, club.present())
  stranded = club.accounts.keys().filter(name => before.has(name) and not after.has(name))
  Reply { lines: stranded.map(name => "Warning: {name} now has no way in"), summary: "forgotten" }
}

fn what_was_done(user: Name, step: Step) -> Text {
  match step {
    :choose(name, successor) => "{successor} is the successor for {name}"
    :confirm(name) => "{user} has confirmed access to {name}"
    :remove(members, name) => "{name} no longer relies on {members.join(", ")}"
    :farewell(member) => "{member} has graduated"
  }
}
