// Answers the requests that only read the club.
import ./club { Club }
import ./protocol { Query, Reply }
import ./rehearsal { rehearse }
import ./reports

pub fn run(club: Club, query: Query) -> Reply {
  match query {
    :help => protocol.help()
    :show => reports.description(club)
    :rehearse(others) => {
      for name in others { club.check_member(name) }
      reports.outcome(club, rehearse(club, others))
    }
  }
}
