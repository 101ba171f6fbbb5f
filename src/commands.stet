// Carries out the requests that change the club.
import ./club { Club }
import ./protocol { Command, Reply }

// If this fails, discard the club, since part of the command may have been carried out.
pub fn run(edit club: Club, command: Command) -> Reply {
  match command {
    :describe(facts) => {
      for fact in facts { club.describe(fact) }
      Reply { summary: "noted" }
    }
  }
}
