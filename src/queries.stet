// Answers the requests that only read the club.
import ./club { Club }
import ./names { Name }
import ./protocol { Query, Reply }
import ./rehearsal { rehearse }
import ./reports
import ./risks { risks_of }

pub fn run(club: Club, user: Name, query: Query) -> Reply {
  claim if succeeds { not club.stands(user, :graduated) }

  // The rehearsal that's shown is of this club, without just the members who were named.
  claim if succeeds and query is :rehearse(others) {
    any rehearse(tried, absent) returned rehearsal {
      identical(tried, club)
        and absent == others
        and any reports.outcome(shown, outcome) returned reply {
          identical(shown, club) and identical(outcome, rehearsal) and identical(reply, result)
        }
    }
  }

  // The risks that are shown are this club's too.
  claim if succeeds and query is :risks {
    any risks_of(tried) returned found {
      identical(tried, club) and any reports.risk_list(shown, listed) returned reply {
        identical(shown, club) and identical(listed, found) and identical(reply, result)
      }
    }
  }

  club.check_maintainer(user)
  match query {
    :help => protocol.help()
    :show => reports.description(club)
    :rehearse(others) => {
      for name in others { club.check_member(name) }
      reports.outcome(club, rehearse(club, others))
    }
    :risks => reports.risk_list(club, risks_of(club))
  }
}
