// Plans the rest of the handover. The plan only advises: Club.take_step decides what's safe, so
// appointees needn't wait for one another.
import graph
import ./access { Way, has_way_in, ways_in }
import ./accounts { Account, Recovery, Role, in_role, is_tied_to }
import ./club {
  Club, differs_only_in_roles, is_confirmation, is_farewell, is_removal, keeps_access,
  confirms_nothing, reach_ignores_roles,
}
import ./names { Name }
import ./refusal { Refusal }
import ./risks { are_staying, could_open, is_exposed, rests_on, vital_risks }

part proofs/checklist

// A numbered line of the checklist. It asks for a `Step`, but a confirmation here also says whose
// role it's for, and choosing someone is never an item.
pub type Item =
  | confirm(account: Name, role: Role)
  | remove(members: List<Name>, account: Name)
  | farewell(member: Name)

// A role that has to be filled and confirmed.
data Post { account: Name, role: Role }

// Fills each empty role of an account that needs it, leaving out whoever has the other. It prefers
// a member who holds the account already, then one who has a token, then whoever has the fewest
// accounts, and then the first by name.
pub fn fill_roles(edit club: Club, user: Name, token_owners: Set<Name>) {
  // Each choice follows the rule, in the club as the earlier choices have left it.
  claim before Club.take_step(current, _, step) {
    step is :choose(name, role, member)
      and current.accounts.get(name) is some(account)
      and is_rightful_choice(current, account, role, member, token_owners)
  }

  // A successor or a deputy who has been chosen stays, and so does their confirmation.
  claim keeps_choices(old club, club)

  // Each role that's needed is filled, unless too few are staying.
  claim if succeeds { are_roles_filled(club) }
  claim fails == is_stuck(old club)

  // It changes nothing but who has the roles.
  claim differs_only_in_roles(old club, club)
  claim if (old club).is_sound() { club.is_sound() }
  claim confirms_nothing(old club, club)

  staying = club.members.keys().filter(member => club.is_staying(member))
  var loads = Map.of(staying, member => (member, load_of(club, member)))
  ways = ways_in(club.accounts, club.present())
  posts = posts_of(club, handover_order(club, ways), ways)
  needing_two = posts.filter(post => post.role is :deputy).map(post => post.account)
  if staying.size == 1 and needing_two.min() is some(name) { fail Refusal.only_one_staying(name) }
  prove if has_one_staying(club) {
    every at in 0..staying.size { staying[at] == staying[0] }
  }

  prove if has_one_staying(club) { staying.size == 1 }
  prove every name: Name {
    if needs_role(club, name, :deputy) { needing_two.has(name) }
  }

  prove not (has_one_staying(club) and any name: Name { needs_role(club, name, :deputy) })

  for done, post in posts {
    invariant differs_only_in_roles(old club, club) and keeps_choices(old club, club)
    invariant if (old club).is_sound() { club.is_sound() }
    invariant confirms_nothing(old club, club)
    invariant if staying.is_empty() { identical(club, old club) }
    invariant every earlier in posts[..done] { is_filled(club, earlier.account, earlier.role) }
    invariant every member in staying {
      loads.get(member) is some(load) and load == account_count(club, member)
    }

    account = club.account(post.account)
    if account.chosen(post.role) is not none { continue }

    member = best_choice(club, account, post.role, staying, loads, token_owners)
      else fail Refusal.nobody_staying(post.account)
    if not account.holders.has(member) { loads.increment(member) }
    club.take_step(user, :choose(post.account, post.role, member))
  }

  proof reach_ignores_roles(old club, club)
}

// The posts of the accounts that have a way in, with each deputy straight after the successor.
fn posts_of(club: Club, order: [Name], ways: Map<Name, Way>) -> List<Post> {
  proved require every name: Name { order.has(name) == club.awaits_handover(name) }
  proved require every name: Name { ways.has(name) == club.can_reach(name) }
  claim every post in result { needs_role(club, post.account, post.role) }
  claim every account: Name {
    every role: Role {
      if needs_role(club, account, role) { result.has(Post { account, role }) }
    }
  }

  order
    .filter(name => ways.has(name))
    .flat_map(account => club.accounts[account].roles().map(role => Post { account, role }))
}

fn best_choice(
  club: Club,
  account: Account,
  role: Role,
  staying: [Name],
  loads: Map<Name, Int>,
  token_owners: Set<Name>,
) -> Name? {
  proved require every member: Name { staying.has(member) == club.stands(member, :staying) }
  proved require every member in staying {
    loads.get(member) is some(load) and load == account_count(club, member)
  }

  claim if result is some(member) {
    is_rightful_choice(club, account, role, member, token_owners)
  } else {
    every member in staying { not is_eligible(club, account, role, member) }
  }

  taken = account.chosen(role.other())?.member
  holders = account.holders.filter(holder => club.is_staying(holder) and taken != holder)
  candidates = if holders.is_empty() { staying.filter(member => taken != member) } else { holders }
  best = try candidates.min_by(member => (not token_owners.has(member), loads[member], member))

  // Each candidate's load is up to date, so the smallest key is the one that the rule prefers.
  prove every other in candidates { staying.has(other) }
  prove every other in candidates {
    if other != best { is_preferred(club, account, best, other, token_owners) }
  }

  best
}

// An account that has a way in and relies on a graduate needs a successor, and a deputy if it's
// vital.
spec fn needs_role(club: Club, name: Name, role: Role) -> Bool {
  club.accounts.get(name) is some(account)
    and club.is_tied_to_a_graduate(account)
    and club.can_reach(name)
    and (role is :successor or account.is_vital)
}

spec fn is_filled(club: Club, name: Name, role: Role) -> Bool {
  club.accounts.get(name) is some(account) and in_role(account, role) is not none
}

// Whether each account has the successor and the deputy that it needs.
pub spec fn are_roles_filled(club: Club) -> Bool {
  every name: Name {
    every role: Role {
      if needs_role(club, name, role) { is_filled(club, name, role) }
    }
  }
}

spec fn keeps_choices(before: Club, after: Club) -> Bool {
  every name, was in before.accounts {
    after.accounts.get(name) is some(now)
      and (was.successor is none or now.successor == was.successor)
      and (was.deputy is none or now.deputy == was.deputy)
  }
}

// Whether an account lacks a role and nobody is staying, or needs both and just one member is.
pub spec fn is_stuck(club: Club) -> Bool {
  (not are_roles_filled(club) and every member: Name { not club.stands(member, :staying) })
    or (has_one_staying(club) and any name: Name { needs_role(club, name, :deputy) })
}

spec fn has_one_staying(club: Club) -> Bool {
  any member: Name {
    club.stands(member, :staying)
      and every other: Name { other == member or not club.stands(other, :staying) }
  }
}

// Whether the member could have the role, and is preferred to everyone else who could.
spec fn is_rightful_choice(
  club: Club,
  account: Account,
  role: Role,
  member: Name,
  token_owners: Set<Name>,
) -> Bool {
  is_eligible(club, account, role, member) and every other: Name {
    if is_eligible(club, account, role, other) and other != member {
      is_preferred(club, account, member, other, token_owners)
    }
  }
}

spec fn is_eligible(club: Club, account: Account, role: Role, member: Name) -> Bool {
  other_role = if role is :successor { account.deputy } else { account.successor }
  club.stands(member, :staying) and other_role?.member != member
}

spec fn is_preferred(
  club: Club,
  account: Account,
  member: Name,
  other: Name,
  token_owners: Set<Name>,
) -> Bool {
  if account.holders.has(member) != account.holders.has(other) {
    return account.holders.has(member)
  }

  if token_owners.has(member) != token_owners.has(other) { return token_owners.has(member) }

  if account_count(club, member) != account_count(club, other) {
    return account_count(club, member) < account_count(club, other)
  }

  member < other
}

// The accounts that the member holds, and the further ones that they're to take over. The rule
// counts them for itself, so that a slip in `load_of` can't change the rule too.
spec fn account_count(club: Club, member: Name) -> Int {
  accounts = club.accounts.entry_list()
  accounts.count(entry => entry.value.holders.has(member))
    + accounts.count(entry => is_new_to(entry.value, member))
}

spec fn is_new_to(account: Account, member: Name) -> Bool {
  (account.successor?.member == member or account.deputy?.member == member)
    and not account.holders.has(member)
}

fn load_of(club: Club, member: Name) -> Int {
  claim result == account_count(club, member)

  club.accounts.count(
    (_, account) => account.holders.has(member) or account.role_of(member) is not none
  )
}

// Every confirmation comes first, while the graduates can still help, and then the removals.
pub fn remaining_items(club: Club, user: Name) -> List<Item> {
  claim is_plan(club, result) and leaves_last(user, result)

  ways = ways_in(club.accounts, club.present())
  graduates = club.members.keys().filter(member => club.is_graduating(member))
  order = handover_order(club, ways)
  confirmations = posts_of(club, order, ways)
    .filter(post => not club.is_confirmed(club.accounts[post.account], post.role))
    .map(post => Item.confirm(post.account, post.role))

  var removals = List<Item>()
  for done, name in order {
    invariant every item in removals { item is :remove(_, _) and is_due(club, item) }
    invariant every earlier in order[..done] { has_removals(club, removals, earlier) }

    account = club.accounts[name]
    removals.push(:remove(graduates.filter(member => account.relies_on(member)), name))
  }

  var farewells = graduates.filter(member => member != user).map(member => Item.farewell(member))
  if club.is_graduating(user) { farewells.push(:farewell(user)) }
  confirmations + removals + farewells
}

// The successors and deputies who can't sign in to make their confirmations, in order of name.
pub fn needing_tokens(club: Club, items: [Item], token_owners: Set<Name>) -> List<Name> {
  claim names_who_needs_tokens(result, club, items, token_owners)

  confirmers = items.filter_map(item => {
    :confirm(name, role) = item else return none
    club.accounts[name].chosen(role)?.member
  })

  Set.of(confirmers).difference(token_owners).keys().sorted()
}

pub spec fn names_who_needs_tokens(
  named: [Name],
  club: Club,
  items: [Item],
  token_owners: Set<Name>,
) -> Bool {
  every member: Name {
    named.has(member) == (has_to_confirm(club, items, member) and not token_owners.has(member))
  }
}

spec fn has_to_confirm(club: Club, items: [Item], member: Name) -> Bool {
  any item in items {
    item is :confirm(name, role)
      and club.accounts.get(name) is some(account)
      and in_role(account, role)?.member == member
  }
}

// The vital accounts that would rest on one member once the items were done, in order of name.
pub fn left_exposed(club: Club, items: [Item]) -> List<Name> {
  claim names_what_is_exposed(result, club, items)

  if not club.accounts.any((_, account) => account.is_vital) { return [] }
  foreseen = with_confirmations(club, items)
  proof outcomes_are_alike(club, items, foreseen)
  vital_risks(foreseen)
}

// Makes a holder of each member who is to confirm. The other items only take graduates away, and
// `risks` leaves those out already.
fn with_confirmations(club: Club, items: [Item]) -> Club {
  claim leads_to(club, items, result)

  var accounts = copy club.accounts
  for done, item in items {
    invariant every name: Name { accounts.has(name) == club.accounts.has(name) }
    invariant every name, was in club.accounts {
      accounts[name].is_vital == was.is_vital
        and accounts[name].recoveries == was.recoveries
        and every member: Name {
          accounts[name].holders.has(member) == will_hold(was, name, items[..done], member)
        }
    }

    if item is :confirm(name, role) and club.accounts[name].chosen(role) is some(chosen) {
      accounts[name].holders.push_unique(chosen.member)
    }
  }

  Club(club.members, accounts)
}

pub spec fn names_what_is_exposed(named: [Name], club: Club, items: [Item]) -> Bool {
  every end: Club {
    if leads_to(club, items, end) {
      every name: Name { named.has(name) == is_exposed(end, name) }
    }
  }
}

// Whether `end` gives the members who are staying just what they'd have after these items.
// `follow_checklist` proves that doing the items does end in such a club.
spec fn leads_to(club: Club, items: [Item], end: Club) -> Bool {
  (every member: Name {
    end.stands(member, :staying) == club.stands(member, :staying)
  })
    and (every name: Name { end.accounts.has(name) == club.accounts.has(name) })
    and every name, was in club.accounts {
      end.accounts.get(name) is some(now)
        and now.is_vital == was.is_vital
        and (every member: Name {
          if club.stands(member, :staying) {
            now.holders.has(member) == will_hold(was, name, items, member)
          }
        })
        and every recovery: Recovery {
          if every member in recovery.members { club.stands(member, :staying) } {
            now.recoveries.has(recovery) == was.recoveries.has(recovery)
          }
        }
    }
}

spec fn will_hold(account: Account, name: Name, items: [Item], member: Name) -> Bool {
  account.holders.has(member)
    or (account.successor?.member == member and items.has(:confirm(name, :successor)))
    or (account.deputy?.member == member and items.has(:confirm(name, :deputy)))
}

// A user can type nothing after their own farewell, so no item may follow it.
pub spec fn leaves_last(user: Name, items: [Item]) -> Bool {
  every at in 0..items.size {
    if items[at] == :farewell(user) { at == items.size - 1 }
  }
}

// Whether these items are all that's left to do, with the confirmations first and farewells last.
pub spec fn is_plan(club: Club, items: [Item]) -> Bool {
  (every item in items { is_due(club, item) })
    and (every name, _ in club.accounts {
      has_confirmation(club, items, name) and has_removals(club, items, name)
    })
    and (every member: Name {
      if club.stands(member, :graduating) { items.has(:farewell(member)) }
    })
    and every later in 0..items.size {
      every earlier in 0..later { stage_of(items[earlier]) <= stage_of(items[later]) }
    }
}

spec fn is_due(club: Club, item: Item) -> Bool {
  match item {
    :confirm(name, role) => needs_role(club, name, role)
    :remove(members, name) => club.accounts.has(name)
      and every member in members { club.stands(member, :graduating) }
    :farewell(member) => club.stands(member, :graduating) or club.stands(member, :graduated)
  }
}

spec fn has_confirmation(club: Club, items: [Item], name: Name) -> Bool {
  every role: Role {
    if club.accounts.get(name) is some(account) and needs_role(club, name, role) {
      club.has_taken_over(in_role(account, role), account) or items.has(:confirm(name, role))
    }
  }
}

spec fn has_removals(club: Club, items: [Item], name: Name) -> Bool {
  every member: Name {
    if club.accounts.get(name) is some(account)
        and club.stands(member, :graduating)
        and is_tied_to(account, member) {
      any item in items {
        item is :remove(members, from) and from == name and members.has(member)
      }
    }
  }
}

spec fn stage_of(item: Item) -> Int {
  match item {
    :confirm(_, _) => 1
    :remove(_, _) => 2
    :farewell(_) => 3
  }
}

// Returns the accounts that need a handover, each after those that can recover it. So the ones that
// others depend on are secured first, and a graduate can't use one to get back into the others. In
// a circle, the order is that in which they can be opened.
fn handover_order(club: Club, ways: Map<Name, Way>) -> List<Name> {
  claim every name: Name { result.has(name) == club.awaits_handover(name) }

  // The graph only decides the order, so a fault there can't leave an account out.
  order = Set.of(
    graph.strongly_connected_components(club.accounts.keys(), club.recovery_links())
      .flat_map(group => group.sorted_by(name => ways.position(name) else ways.size))
  )
  club.accounts.keys()
    .filter(name => club.needs_handover(club.accounts[name]))
    .sorted_by(name => order.position(name) else panic("each account is in a component"))
}
