// Finds what a checklist warns of: who lacks a token, and what it would leave with one member.
part of checklist

// The successors and deputies who can't sign in to make their confirmations, in order of name.
pub fn needing_tokens(club: Club, items: [Item], token_owners: Set<Name>) -> List<Name> {
  claim names_who_needs_tokens(result, club, items, token_owners)

  confirmers = items.filter_map(item => {
    :confirm(name, role) = item else return none
    club.accounts[name].chosen(role)?.member
  })

  Set.of(confirmers).difference(token_owners).keys().sorted()
}

// The vital accounts that would rest on one member once the items were done, in order of name.
pub fn left_exposed(club: Club, items: [Item]) -> List<Name> {
  claim names_what_is_exposed(result, club, items)

  if not club.accounts.any((_, account) => account.is_vital) { return [] }
  foreseen = with_confirmations(club, items)
  proof outcomes_are_alike(club, items, foreseen)
  vital_risks(foreseen)
}

// Makes a holder of each member who is to confirm. The other items only take graduates away, and
// `risks` leaves those out already.
fn with_confirmations(club: Club, items: [Item]) -> Club {
  claim leads_to(club, items, result)

  var accounts = copy club.accounts
  for done, item in items {
    invariant every name: Name { accounts.has(name) == club.accounts.has(name) }
    invariant every name, was in club.accounts {
      accounts[name].is_vital == was.is_vital
        and accounts[name].recoveries == was.recoveries
        and every member: Name {
          accounts[name].holders.has(member) == will_hold(was, name, items[..done], member)
        }
    }

    if item is :confirm(name, role) and club.accounts[name].chosen(role) is some(chosen) {
      accounts[name].holders.push_unique(chosen.member)
    }
  }

  Club(club.members, accounts)
}

// ## What makes a warning right

pub spec fn names_who_needs_tokens(
  named: [Name],
  club: Club,
  items: [Item],
  token_owners: Set<Name>,
) -> Bool {
  every member: Name {
    named.has(member) == (has_to_confirm(club, items, member) and not token_owners.has(member))
  }
}

spec fn has_to_confirm(club: Club, items: [Item], member: Name) -> Bool {
  any item in items {
    item is :confirm(name, role)
      and club.accounts.get(name) is some(account)
      and in_role(account, role)?.member == member
  }
}

pub spec fn names_what_is_exposed(named: [Name], club: Club, items: [Item]) -> Bool {
  every end: Club {
    if leads_to(club, items, end) {
      every name: Name { named.has(name) == is_exposed(end, name) }
    }
  }
}

// Whether `end` gives the members who are staying just what they'd have after these items.
// `follow_checklist` proves that doing the items does end in such a club.
spec fn leads_to(club: Club, items: [Item], end: Club) -> Bool {
  (every member: Name {
    end.stands(member, :staying) == club.stands(member, :staying)
  })
    and (every name: Name { end.accounts.has(name) == club.accounts.has(name) })
    and every name, was in club.accounts {
      end.accounts.get(name) is some(now)
        and now.is_vital == was.is_vital
        and (every member: Name {
          if club.stands(member, :staying) {
            now.holders.has(member) == will_hold(was, name, items, member)
          }
        })
        and every recovery: Recovery {
          if every member in recovery.members { club.stands(member, :staying) } {
            now.recoveries.has(recovery) == was.recoveries.has(recovery)
          }
        }
    }
}

spec fn will_hold(account: Account, name: Name, items: [Item], member: Name) -> Bool {
  account.holders.has(member)
    or (account.successor?.member == member and items.has(:confirm(name, :successor)))
    or (account.deputy?.member == member and items.has(:confirm(name, :deputy)))
}
