// Plans the rest of the handover. The plan only advises: Club.take_step decides what's safe, so
// successors needn't wait for one another.
import graph
import ./access { Way, ways_in }
import ./accounts { Account, is_tied_to }
import ./club {
  Club, differs_only_in_roles, is_confirmation, is_farewell, is_removal, keeps_access,
  confirms_nothing, reach_ignores_roles,
}
import ./names { Name }
import ./refusal { Refusal }

part proofs/checklist

pub type Item =
  | confirm(account: Name)
  | remove(members: List<Name>, account: Name)
  | farewell(member: Name)

// Chooses a successor for each account that needs one. It prefers a member who holds the account
// already, then one who has a token, then whoever has the fewest accounts, and then the first by
// name.
pub fn choose_successors(edit club: Club, user: Name, token_owners: Set<Name>) {
  // Each choice follows the rule, in the club as the earlier choices have left it.
  claim before Club.take_step(current, _, step) {
    step is :choose(name, :successor, successor)
      and current.accounts.get(name) is some(account)
      and is_rightful_successor(current, account, successor, token_owners)
  }

  // A successor who has been chosen stays, and so does their confirmation.
  claim every name, was in (old club).accounts {
    if was.successor is not none { club.accounts.get(name) == some(was) }
  }

  // Each account that needs a successor gets one, unless nobody is staying to be one.
  claim if succeeds { has_successors(club) }
  claim fails == is_stuck(old club)

  // It changes nothing but successors.
  claim differs_only_in_roles(old club, club)
  claim if (old club).is_sound() { club.is_sound() }
  claim confirms_nothing(old club, club)

  staying = club.members.keys().filter(member => club.is_staying(member))
  var loads = Map.of(staying, member => (member, load_of(club, member)))
  ways = ways_in(club.accounts, club.present())
  order = handover_order(club, ways)
  for done, name in order {
    invariant differs_only_in_roles(old club, club)
    invariant if (old club).is_sound() { club.is_sound() }
    invariant confirms_nothing(old club, club)
    invariant if staying.is_empty() { identical(club, old club) }
    invariant every earlier in order[..done] {
      if ways.has(earlier) { club.accounts.get(earlier)?.successor is not none }
    }

    invariant every member in staying {
      loads.get(member) is some(load) and load == account_count(club, member)
    }

    account = club.account(name)
    if account.successor is not none or not ways.has(name) { continue }

    successor = best_successor(club, account, staying, loads, token_owners)
      else fail Refusal.nobody_staying(name)
    if not account.holders.has(successor) { loads.increment(successor) }
    club.take_step(user, :choose(name, :successor, successor))
  }

  proof reach_ignores_roles(old club, club)
}

fn best_successor(
  club: Club,
  account: Account,
  staying: [Name],
  loads: Map<Name, Int>,
  token_owners: Set<Name>,
) -> Name? {
  proved require every member: Name { staying.has(member) == club.stands(member, :staying) }
  proved require every member in staying {
    loads.get(member) is some(load) and load == account_count(club, member)
  }

  claim if result is some(member) {
    is_rightful_successor(club, account, member, token_owners)
  } else {
    staying.is_empty()
  }

  holders = account.holders.filter(holder => club.is_staying(holder))
  candidates = if holders.is_empty() { staying } else { holders }
  successor = try candidates.min_by(member => (not token_owners.has(member), loads[member], member))

  // Each candidate's load is up to date, so the smallest key is the one that the rule prefers.
  prove every other in candidates { staying.has(other) }
  prove every other in candidates {
    if other != successor { is_preferred(club, account, successor, other, token_owners) }
  }

  successor
}

// Whether there's a successor for each account that has a way in and relies on a graduate.
pub spec fn has_successors(club: Club) -> Bool {
  every name, account in club.accounts {
    if club.is_tied_to_a_graduate(account) and club.can_reach(name) {
      account.successor is not none
    }
  }
}

// Whether an account needs a successor, and nobody is staying.
pub spec fn is_stuck(club: Club) -> Bool {
  not has_successors(club) and every member: Name { not club.stands(member, :staying) }
}

// Whether the member is staying, and is preferred to everyone else who is.
spec fn is_rightful_successor(
  club: Club,
  account: Account,
  member: Name,
  token_owners: Set<Name>,
) -> Bool {
  club.is_staying(member) and every other: Name {
    if club.is_staying(other) and other != member {
      is_preferred(club, account, member, other, token_owners)
    }
  }
}

spec fn is_preferred(
  club: Club,
  account: Account,
  member: Name,
  other: Name,
  token_owners: Set<Name>,
) -> Bool {
  if account.holders.has(member) != account.holders.has(other) {
    return account.holders.has(member)
  }

  if token_owners.has(member) != token_owners.has(other) { return token_owners.has(member) }

  if account_count(club, member) != account_count(club, other) {
    return account_count(club, member) < account_count(club, other)
  }

  member < other
}

// The accounts that the member holds, and the further ones that they're to take over. The rule
// counts them for itself, so that a slip in `load_of` can't change the rule too.
spec fn account_count(club: Club, member: Name) -> Int {
  accounts = club.accounts.entry_list()
  accounts.count(entry => entry.value.holders.has(member))
    + accounts.count(entry => is_new_to(entry.value, member))
}

spec fn is_new_to(account: Account, member: Name) -> Bool {
  account.successor is some(successor)
    and successor.member == member
    and not account.holders.has(member)
}

fn load_of(club: Club, member: Name) -> Int {
  claim result == account_count(club, member)

  club.accounts.count(
    (_, account) => account.holders.has(member) or account.successor?.member == member
  )
}

// Every confirmation comes first, while the graduates can still help, and then the removals.
pub fn remaining_steps(club: Club, user: Name) -> List<Item> {
  claim is_plan(club, result) and leaves_last(user, result)

  ways = ways_in(club.accounts, club.present())
  graduates = club.members.keys().filter(member => club.is_graduating(member))
  var confirmations = List<Item>(), removals = List<Item>()
  order = handover_order(club, ways)
  for done, name in order {
    invariant every step in confirmations { step is :confirm(_) and is_due(club, step) }
    invariant every step in removals { step is :remove(_, _) and is_due(club, step) }
    invariant every earlier in order[..done] {
      has_confirmation(club, confirmations, earlier) and has_removals(club, removals, earlier)
    }

    account = club.accounts[name]
    if ways.has(name) and not club.is_secured(account) { confirmations.push(:confirm(name)) }
    removals.push(:remove(graduates.filter(member => account.relies_on(member)), name))
  }

  var farewells = graduates.filter(member => member != user).map(member => Item.farewell(member))
  if club.is_graduating(user) { farewells.push(:farewell(user)) }
  confirmations + removals + farewells
}

// The successors who can't sign in to make their confirmations, in order of name.
pub fn needing_tokens(club: Club, steps: [Item], token_owners: Set<Name>) -> List<Name> {
  claim names_who_needs_tokens(result, club, steps, token_owners)

  successors = steps.filter_map(step => {
    :confirm(name) = step else return none
    club.accounts[name].successor?.member
  })

  Set.of(successors).difference(token_owners).keys().sorted()
}

pub spec fn names_who_needs_tokens(
  named: [Name],
  club: Club,
  steps: [Item],
  token_owners: Set<Name>,
) -> Bool {
  every member: Name {
    named.has(member) == (has_to_confirm(club, steps, member) and not token_owners.has(member))
  }
}

spec fn has_to_confirm(club: Club, steps: [Item], member: Name) -> Bool {
  any step in steps {
    step is :confirm(name) and club.accounts.get(name)?.successor?.member == member
  }
}

// A user can type nothing after their own farewell, so no step may follow it.
pub spec fn leaves_last(user: Name, steps: [Item]) -> Bool {
  every at in 0..steps.size {
    if steps[at] == :farewell(user) { at == steps.size - 1 }
  }
}

// Whether these steps are all that's left to do, with the confirmations first and farewells last.
pub spec fn is_plan(club: Club, steps: [Item]) -> Bool {
  (every step in steps { is_due(club, step) })
    and (every name, _ in club.accounts {
      has_confirmation(club, steps, name) and has_removals(club, steps, name)
    })
    and (every member: Name {
      if club.stands(member, :graduating) { steps.has(:farewell(member)) }
    })
    and every later in 0..steps.size {
      every earlier in 0..later { stage_of(steps[earlier]) <= stage_of(steps[later]) }
    }
}

spec fn is_due(club: Club, step: Item) -> Bool {
  match step {
    :confirm(name) => club.awaits_handover(name) and club.can_reach(name)
    :remove(members, name) => club.accounts.has(name)
      and every member in members { club.stands(member, :graduating) }
    :farewell(member) => club.stands(member, :graduating) or club.stands(member, :graduated)
  }
}

spec fn has_confirmation(club: Club, steps: [Item], name: Name) -> Bool {
  if club.accounts.get(name) is some(account)
      and club.is_tied_to_a_graduate(account)
      and club.can_reach(name) {
    club.is_handed_over(account, account) or steps.has(:confirm(name))
  }
}

spec fn has_removals(club: Club, steps: [Item], name: Name) -> Bool {
  every member: Name {
    if club.accounts.get(name) is some(account)
        and club.stands(member, :graduating)
        and is_tied_to(account, member) {
      any step in steps {
        step is :remove(members, from) and from == name and members.has(member)
      }
    }
  }
}

spec fn stage_of(step: Item) -> Int {
  match step {
    :confirm(_) => 1
    :remove(_, _) => 2
    :farewell(_) => 3
  }
}

// Returns the accounts that need a handover, each after those that can recover it. So the ones that
// others depend on are secured first, and a graduate can't use one to get back into the others. In
// a circle, the order is that in which they can be opened.
fn handover_order(club: Club, ways: Map<Name, Way>) -> List<Name> {
  claim every name: Name { result.has(name) == club.awaits_handover(name) }

  // The graph only decides the order, so a fault there can't leave an account out.
  order = Set.of(
    graph.strongly_connected_components(club.accounts.keys(), club.recovery_links())
      .flat_map(group => group.sorted_by(name => ways.position(name) else ways.size))
  )
  club.accounts.keys()
    .filter(name => club.needs_handover(club.accounts[name]))
    .sorted_by(name => order.position(name) else panic("each account is in a component"))
}
