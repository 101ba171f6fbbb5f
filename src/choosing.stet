// Chooses the successors and deputies that a checklist needs.
part of checklist

// Fills each empty role of an account that needs it, leaving out whoever has the other. It prefers
// a member who holds the account already, then one who has a token, then whoever has the fewest
// accounts, and then the first by name.
pub fn fill_roles(edit club: Club, user: Name, token_owners: Set<Name>) {
  // Each choice follows the rule, in the club as the earlier choices have left it.
  claim before Club.take_step(current, _, step) {
    step is :choose(name, role, member)
      and current.accounts.get(name) is some(account)
      and is_rightful_choice(current, account, role, member, token_owners)
  }

  // A successor or a deputy who has been chosen stays, and so does their confirmation.
  claim keeps_choices(old club, club)

  // Each role that's needed is filled, unless too few are staying.
  claim if succeeds { are_roles_filled(club) }
  claim fails == is_stuck(old club)

  // It changes nothing but who has the roles.
  claim differs_only_in_roles(old club, club)
  claim if (old club).is_sound() { club.is_sound() }
  claim confirms_nothing(old club, club)

  staying = club.members.keys().filter(member => club.is_staying(member))
  var loads = Map.of(staying, member => (member, load_of(club, member)))
  ways = ways_in(club.accounts, club.present())
  posts = posts_of(club, handover_order(club, ways), ways)
  needing_two = posts.filter(post => post.role is :deputy).map(post => post.account)
  if staying.size == 1 and needing_two.min() is some(name) { fail Refusal.only_one_staying(name) }
  prove if has_one_staying(club) {
    every at in 0..staying.size { staying[at] == staying[0] }
  }

  prove if has_one_staying(club) { staying.size == 1 }
  prove every name: Name {
    if needs_role(club, name, :deputy) { needing_two.has(name) }
  }

  prove not (has_one_staying(club) and any name: Name { needs_role(club, name, :deputy) })

  for done, post in posts {
    invariant differs_only_in_roles(old club, club) and keeps_choices(old club, club)
    invariant if (old club).is_sound() { club.is_sound() }
    invariant confirms_nothing(old club, club)
    invariant if staying.is_empty() { identical(club, old club) }
    invariant every earlier in posts[..done] { is_filled(club, earlier.account, earlier.role) }
    invariant every member in staying {
      loads.get(member) is some(load) and load == account_count(club, member)
    }

    account = club.account(post.account)
    if account.chosen(post.role) is not none { continue }

    member = best_choice(club, account, post.role, staying, loads, token_owners)
      else fail Refusal.nobody_staying(post.account)
    if not account.holders.has(member) { loads.increment(member) }
    club.take_step(user, :choose(post.account, post.role, member))
  }

  proof reach_ignores_roles(old club, club)
}

fn best_choice(
  club: Club,
  account: Account,
  role: Role,
  staying: [Name],
  loads: Map<Name, Int>,
  token_owners: Set<Name>,
) -> Name? {
  proved require every member: Name { staying.has(member) == club.stands(member, :staying) }
  proved require every member in staying {
    loads.get(member) is some(load) and load == account_count(club, member)
  }

  claim if result is some(member) {
    is_rightful_choice(club, account, role, member, token_owners)
  } else {
    every member in staying { not is_eligible(club, account, role, member) }
  }

  taken = account.chosen(role.other())?.member
  holders = account.holders.filter(holder => club.is_staying(holder) and taken != holder)
  candidates = if holders.is_empty() { staying.filter(member => taken != member) } else { holders }
  best = try candidates.min_by(member => (not token_owners.has(member), loads[member], member))

  // Each candidate's load is up to date, so the smallest key is the one that the rule prefers.
  prove every other in candidates { staying.has(other) }
  prove every other in candidates {
    if other != best { is_preferred(club, account, best, other, token_owners) }
  }

  best
}

fn load_of(club: Club, member: Name) -> Int {
  claim result == account_count(club, member)

  club.accounts.count(
    (_, account) => account.holders.has(member) or account.role_of(member) is not none
  )
}

// ## The rule for choosing

spec fn is_filled(club: Club, name: Name, role: Role) -> Bool {
  club.accounts.get(name) is some(account) and in_role(account, role) is not none
}

// Whether each account has the successor and the deputy that it needs.
pub spec fn are_roles_filled(club: Club) -> Bool {
  every name: Name {
    every role: Role {
      if needs_role(club, name, role) { is_filled(club, name, role) }
    }
  }
}

spec fn keeps_choices(before: Club, after: Club) -> Bool {
  every name, was in before.accounts {
    after.accounts.get(name) is some(now)
      and (was.successor is none or now.successor == was.successor)
      and (was.deputy is none or now.deputy == was.deputy)
  }
}

// Whether an account lacks a role and nobody is staying, or needs both and just one member is.
pub spec fn is_stuck(club: Club) -> Bool {
  (not are_roles_filled(club) and every member: Name { not club.stands(member, :staying) })
    or (has_one_staying(club) and any name: Name { needs_role(club, name, :deputy) })
}

spec fn has_one_staying(club: Club) -> Bool {
  any member: Name {
    club.stands(member, :staying)
      and every other: Name { other == member or not club.stands(other, :staying) }
  }
}

// Whether the member could have the role, and is preferred to everyone else who could.
spec fn is_rightful_choice(
  club: Club,
  account: Account,
  role: Role,
  member: Name,
  token_owners: Set<Name>,
) -> Bool {
  is_eligible(club, account, role, member) and every other: Name {
    if is_eligible(club, account, role, other) and other != member {
      is_preferred(club, account, member, other, token_owners)
    }
  }
}

spec fn is_eligible(club: Club, account: Account, role: Role, member: Name) -> Bool {
  other_role = if role is :successor { account.deputy } else { account.successor }
  club.stands(member, :staying) and other_role?.member != member
}

spec fn is_preferred(
  club: Club,
  account: Account,
  member: Name,
  other: Name,
  token_owners: Set<Name>,
) -> Bool {
  if account.holders.has(member) != account.holders.has(other) {
    return account.holders.has(member)
  }

  if token_owners.has(member) != token_owners.has(other) { return token_owners.has(member) }

  if account_count(club, member) != account_count(club, other) {
    return account_count(club, member) < account_count(club, other)
  }

  member < other
}

// The accounts that the member holds, and the further ones that they're to take over. The rule
// counts them for itself, so that a slip in `load_of` can't change the rule too.
spec fn account_count(club: Club, member: Name) -> Int {
  accounts = club.accounts.entry_list()
  accounts.count(entry => entry.value.holders.has(member))
    + accounts.count(entry => is_new_to(entry.value, member))
}

spec fn is_new_to(account: Account, member: Name) -> Bool {
  (account.successor?.member == member or account.deputy?.member == member)
    and not account.holders.has(member)
}
