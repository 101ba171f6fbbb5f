// Plans the rest of the handover. The plan only advises: Club.take_step decides what's safe, so
// successors needn't wait for one another.
import graph
import ./access { Way, ways_in }
import ./accounts { Account }
import ./club { Club }
import ./names { Name }
import ./refusal { Refusal }

pub type Item =
  | confirm(account: Name)
  | remove(members: List<Name>, account: Name)
  | farewell(member: Name)

// Chooses a successor for each account that needs one. It prefers a member who holds the account
// already, then whoever has the fewest accounts, and then the first by name.
pub fn choose_successors(edit club: Club, user: Name) {
  // Each choice follows the rule, in the club as the earlier choices have left it.
  claim before Club.take_step(current, _, step) {
    step is :choose(name, successor) and is_rightful_successor(current, name, successor)
  }

  // A successor who has been chosen stays, and so does their confirmation.
  claim every name, was in (old club).accounts {
    if was.successor is not none { club.accounts.get(name) == some(was) }
  }

  staying = club.members.keys().filter(member => club.is_staying(member))
  var loads = Map.of(staying, member => (member, load_of(club, member)))
  ways = ways_in(club.accounts, club.present())
  for name in handover_order(club, ways) {
    invariant identical(club.members, (old club).members)
    invariant every member in staying {
      loads.get(member) is some(load) and load == account_count(club, member)
    }

    account = club.account(name)
    if account.successor is not none or not ways.has(name) { continue }

    holders = account.holders.filter(holder => club.is_staying(holder))
    candidates = if holders.is_empty() { staying } else { holders }
    successor =
      candidates.min_by(member => (loads[member], member)) else fail Refusal.nobody_staying(name)

    // Each candidate's load is up to date, so the smallest pair is the one that the rule prefers.
    prove every other in candidates { staying.has(other) }
    prove every other in candidates {
      if other != successor { is_preferred(club, account, successor, other) }
    }

    if not account.holders.has(successor) { loads.increment(successor) }
    club.take_step(user, :choose(name, successor))
  }
}

// Whether the member is staying, and is preferred to everyone else who is.
spec fn is_rightful_successor(club: Club, name: Name, member: Name) -> Bool {
  account = club.accounts.get(name) else return false
  club.is_staying(member) and every other: Name {
    if club.is_staying(other) and other != member { is_preferred(club, account, member, other) }
  }
}

spec fn is_preferred(club: Club, account: Account, member: Name, other: Name) -> Bool {
  if account.holders.has(member) != account.holders.has(other) {
    return account.holders.has(member)
  }

  if account_count(club, member) != account_count(club, other) {
    return account_count(club, member) < account_count(club, other)
  }

  member < other
}

// The accounts that the member holds, and the further ones that they're to take over. The rule
// counts them for itself, so that a slip in `load_of` can't change the rule too.
spec fn account_count(club: Club, member: Name) -> Int {
  accounts = club.accounts.entry_list()
  accounts.count(entry => entry.value.holders.has(member))
    + accounts.count(entry => is_new_to(entry.value, member))
}

spec fn is_new_to(account: Account, member: Name) -> Bool {
  account.successor is some(successor)
    and successor.member == member
    and not account.holders.has(member)
}

fn load_of(club: Club, member: Name) -> Int {
  claim result == account_count(club, member)

  club.accounts.count(
    (_, account) => account.holders.has(member) or account.successor?.member == member
  )
}

// Every confirmation comes first, while the graduates can still help, and then the removals.
pub fn remaining_steps(club: Club) -> List<Item> {
  ways = ways_in(club.accounts, club.present())
  graduates = club.members.keys().filter(member => club.is_graduating(member))
  var confirmations = List<Item>(), removals = List<Item>()
  for name in handover_order(club, ways) {
    account = club.accounts[name]
    if ways.has(name) and not club.is_secured(account) { confirmations.push(:confirm(name)) }
    removals.push(:remove(graduates.filter(member => account.relies_on(member)), name))
  }

  confirmations + removals + graduates.map(member => Item.farewell(member))
}

// Returns the accounts that need a handover, each after those that can recover it. So the ones that
// others depend on are secured first, and a graduate can't use one to get back into the others. In
// a circle, the order is that in which they can be opened.
fn handover_order(club: Club, ways: Map<Name, Way>) -> List<Name> {
  graph.strongly_connected_components(club.accounts.keys(), club.recovery_links())
    .flat_map(group => group.sorted_by(name => ways.position(name) else ways.size))
    .filter(name => club.needs_handover(club.accounts[name]))
}
