// Answers the requests that only read the club.
import ./club { Club }
import ./names { Name }
import ./protocol { Query, Reply }
import ./rehearsal { rehearse }
import ./reports

pub fn run(club: Club, user: Name, query: Query) -> Reply {
  club.check_maintainer(user)
  match query {
    :help => protocol.help()
    :show => reports.description(club)
    :rehearse(others) => {
      for name in others { club.check_member(name) }
      reports.outcome(club, rehearse(club, others))
    }
  }
}
