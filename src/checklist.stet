// Lists what's left of the handover, in a safe order. The plan only advises: Club.take_step decides
// what's safe, so appointees needn't wait for one another.
import graph
import ./access { Way, has_way_in, ways_in }
import ./accounts { Account, Recovery, Role, in_role, is_tied_to }
import ./club {
  Club, differs_only_in_roles, is_confirmation, is_farewell, is_removal, keeps_access,
  confirms_nothing, reach_ignores_roles,
}
import ./names { Name }
import ./refusal { Refusal }
import ./risks { are_staying, could_open, is_exposed, rests_on, vital_risks }

part choosing, warnings, proofs/checklist, proofs/warnings

// A numbered line of the checklist. It asks for a `Step`, but a confirmation here also says whose
// role it's for, and choosing someone is never an item.
pub type Item =
  | confirm(account: Name, role: Role)
  | remove(members: List<Name>, account: Name)
  | farewell(member: Name)

// A role that has to be filled and confirmed.
data Post { account: Name, role: Role }

// Every confirmation comes first, while the graduates can still help, and then the removals.
pub fn remaining_items(club: Club, user: Name) -> List<Item> {
  claim is_plan(club, result) and leaves_last(user, result)

  ways = ways_in(club.accounts, club.present())
  graduates = club.members.keys().filter(member => club.is_graduating(member))
  order = handover_order(club, ways)
  confirmations = posts_of(club, order, ways)
    .filter(post => not club.is_confirmed(club.accounts[post.account], post.role))
    .map(post => Item.confirm(post.account, post.role))

  var removals = List<Item>()
  for done, name in order {
    invariant every item in removals { item is :remove(_, _) and is_due(club, item) }
    invariant every earlier in order[..done] { has_removals(club, removals, earlier) }

    account = club.accounts[name]
    removals.push(:remove(graduates.filter(member => account.relies_on(member)), name))
  }

  var farewells = graduates.filter(member => member != user).map(member => Item.farewell(member))
  if club.is_graduating(user) { farewells.push(:farewell(user)) }
  confirmations + removals + farewells
}

// The posts of the accounts that have a way in, with each deputy straight after the successor.
fn posts_of(club: Club, order: [Name], ways: Map<Name, Way>) -> List<Post> {
  proved require every name: Name { order.has(name) == club.awaits_handover(name) }
  proved require every name: Name { ways.has(name) == club.can_reach(name) }
  claim every post in result { needs_role(club, post.account, post.role) }
  claim every account: Name {
    every role: Role {
      if needs_role(club, account, role) { result.has(Post { account, role }) }
    }
  }

  order
    .filter(name => ways.has(name))
    .flat_map(account => club.accounts[account].roles().map(role => Post { account, role }))
}

// Returns the accounts that need a handover, each after those that can recover it. So the ones that
// others depend on are secured first, and a graduate can't use one to get back into the others. In
// a circle, the order is that in which they can be opened.
fn handover_order(club: Club, ways: Map<Name, Way>) -> List<Name> {
  claim every name: Name { result.has(name) == club.awaits_handover(name) }

  // The graph only decides the order, so a fault there can't leave an account out.
  order = Set.of(
    graph.strongly_connected_components(club.accounts.keys(), club.recovery_links())
      .flat_map(group => group.sorted_by(name => ways.position(name) else ways.size))
  )
  club.accounts.keys()
    .filter(name => club.needs_handover(club.accounts[name]))
    .sorted_by(name => order.position(name) else panic("each account is in a component"))
}

// ## What makes a plan

// Whether these items are all that's left to do, with the confirmations first and farewells last.
pub spec fn is_plan(club: Club, items: [Item]) -> Bool {
  (every item in items { is_due(club, item) })
    and (every name, _ in club.accounts {
      has_confirmation(club, items, name) and has_removals(club, items, name)
    })
    and (every member: Name {
      if club.stands(member, :graduating) { items.has(:farewell(member)) }
    })
    and every later in 0..items.size {
      every earlier in 0..later { stage_of(items[earlier]) <= stage_of(items[later]) }
    }
}

// A user can type nothing after their own farewell, so no item may follow it.
pub spec fn leaves_last(user: Name, items: [Item]) -> Bool {
  every at in 0..items.size {
    if items[at] == :farewell(user) { at == items.size - 1 }
  }
}

// An account that has a way in and relies on a graduate needs a successor, and a deputy if it's
// vital.
spec fn needs_role(club: Club, name: Name, role: Role) -> Bool {
  club.accounts.get(name) is some(account)
    and club.is_tied_to_a_graduate(account)
    and club.can_reach(name)
    and (role is :successor or account.is_vital)
}

spec fn is_due(club: Club, item: Item) -> Bool {
  match item {
    :confirm(name, role) => needs_role(club, name, role)
    :remove(members, name) => club.accounts.has(name)
      and every member in members { club.stands(member, :graduating) }
    :farewell(member) => club.stands(member, :graduating) or club.stands(member, :graduated)
  }
}

spec fn has_confirmation(club: Club, items: [Item], name: Name) -> Bool {
  every role: Role {
    if club.accounts.get(name) is some(account) and needs_role(club, name, role) {
      club.has_taken_over(in_role(account, role), account) or items.has(:confirm(name, role))
    }
  }
}

spec fn has_removals(club: Club, items: [Item], name: Name) -> Bool {
  every member: Name {
    if club.accounts.get(name) is some(account)
        and club.stands(member, :graduating)
        and is_tied_to(account, member) {
      any item in items {
        item is :remove(members, from) and from == name and members.has(member)
      }
    }
  }
}

spec fn stage_of(item: Item) -> Int {
  match item {
    :confirm(_, _) => 1
    :remove(_, _) => 2
    :farewell(_) => 3
  }
}
