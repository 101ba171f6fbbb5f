// Follows a whole checklist, to prove where that leads. The server never calls this.
part of checklist

// **Finishing.** If we follow the checklist to its end, no item is refused, the graduates are gone,
// and we can reach just what we could before. Each successor and deputy types their own
// confirmation, and `user`, who asked for the checklist, types the rest. Returns the accounts that
// the checklist warned of.
pub fn follow_checklist(edit club: Club, user: Name, token_owners: Set<Name>) -> List<Name> {
  proved require club.is_sound() and not club.stands(user, :graduated)
  claim fails == is_stuck(old club)
  claim if succeeds {
    every member: Name {
      if (old club).stands(member, :graduating) {
        club.stands(member, :graduated)
          and every _, account in club.accounts { not is_tied_to(account, member) }
      } else {
        club.members.get(member) == (old club).members.get(member)
      }
    }
  }

  claim if succeeds {
    every name: Name { club.can_reach(name) == (old club).can_reach(name) }
  }

  // **The warning.** It named just the vital accounts that now rest on one member.
  claim if succeeds {
    every name: Name { result.has(name) == is_exposed(club, name) }
  }

  fill_roles(edit club, user, token_owners)
  proof reach_ignores_roles(old club, club)
  items = remaining_items(club, user)
  exposed = left_exposed(club, items)
  for at in 0..items.size {
    // The items that are left are still a plan.
    invariant club.is_sound() and are_roles_filled(club) and is_plan(club, items[at..])
    invariant only_graduates_left(old club, club)

    // Whoever asked can still type, since their own farewell comes last.
    invariant at == items.size or not club.stands(user, :graduated)

    // Nothing is lost. Nor does a lost account open, which would hold up its removal.
    invariant every name: Name { club.can_reach(name) == (old club).can_reach(name) }

    // The warning is still right for the items that are left.
    invariant names_what_is_exposed(exposed, club, items[at..])

    follow_first(edit club, user, items[at..])
  }

  prove leads_to(club, items[items.size..], club)
  exposed
}

spec fn only_graduates_left(before: Club, after: Club) -> Bool {
  every member: Name {
    after.members.get(member) == before.members.get(member)
      or (before.stands(member, :graduating) and after.stands(member, :graduated))
  }
}

// Whether `after` has the same access, and the rest of the items are a plan for it.
spec fn is_on_track(before: Club, after: Club, items: [Item]) -> Bool {
  are_roles_filled(after) and is_plan(after, items) and has_same_access(before, after)
}

spec fn has_same_access(before: Club, after: Club) -> Bool {
  every name: Name { after.can_reach(name) == before.can_reach(name) }
}

// A plan's first item is accepted, and the rest is then a plan too.
fn follow_first(edit club: Club, user: Name, items: [Item]) {
  proved require not items.is_empty() and not club.stands(user, :graduated)
  proved require club.is_sound() and are_roles_filled(club) and is_plan(club, items)
  claim succeeds
  claim club.is_sound() and only_graduates_left(old club, club)
  claim is_on_track(old club, club, items[1..]) and keeps_the_outcome(old club, club, items)
  claim if club.stands(user, :graduated) { items[0] == :farewell(user) }

  spec before = club
  match items[0] {
    :confirm(name, role) => {
      member = club.account(name).chosen(role)?.member else fail Refusal.no_successor(name)
      club.check_maintainer(member)
      club.take_step(member, :confirm(name))
      proof after_a_confirmation(before, club, items, member, name, role)
      proof a_confirmation_was_foreseen(before, club, items, member, name, role)
    }
    :remove(members, name) => {
      club.check_maintainer(user)
      club.take_step(user, :remove(members, name))
      proof after_a_removal(before, club, items, members, name)
      proof a_removal_was_foreseen(before, club, items, members, name)
    }
    :farewell(member) => {
      club.check_maintainer(user)
      club.take_step(user, :farewell(member))
      proof after_a_farewell(before, club, items, member)
      proof a_farewell_was_foreseen(before, club, items, member)
    }
  }
}

proof fn rest_has_the_others(items: [Item]) {
  require not items.is_empty()
  claim every item in items { item == items[0] or items[1..].has(item) }
}

proof fn after_a_confirmation(
  before: Club,
  after: Club,
  items: [Item],
  user: Name,
  name: Name,
  role: Role,
) {
  require not items.is_empty() and items[0] == :confirm(name, role)
  require before.accounts.get(name) is some(was) and in_role(was, role)?.member == user
  require are_roles_filled(before) and is_plan(before, items) and before.stands(user, :staying)
  require is_confirmation(before, after, user, name) and keeps_access(before, after)
  claim is_on_track(before, after, items[1..])

  access.access_is_not_gained(before.accounts, before.present(), after.accounts, after.present())
  prove has_same_access(before, after)
  prove every other: Name {
    after.awaits_handover(other) == before.awaits_handover(other)
  }

  prove are_roles_filled(after)
  rest_has_the_others(items)
  prove every item in items[1..] { is_due(after, item) }
  prove every other, _ in after.accounts { has_confirmation(after, items[1..], other) }
  prove every other, _ in after.accounts { has_removals(after, items[1..], other) }
}

proof fn after_a_removal(
  before: Club,
  after: Club,
  items: [Item],
  members: List<Name>,
  name: Name,
) {
  require not items.is_empty() and items[0] == :remove(members, name)
  require are_roles_filled(before) and is_plan(before, items)
  require is_removal(before, after, members, name) and keeps_access(before, after)
  claim is_on_track(before, after, items[1..])

  access.access_is_not_gained(before.accounts, before.present(), after.accounts, after.present())
  prove has_same_access(before, after)
  prove every member: Name {
    if is_tied_to(after.accounts[name], member) {
      is_tied_to(before.accounts[name], member) and not members.has(member)
    }
  }

  prove every other: Name {
    if after.awaits_handover(other) { before.awaits_handover(other) }
  }

  prove are_roles_filled(after)
  rest_has_the_others(items)
  prove every item in items { item is not :confirm(_, _) }
  prove every item in items[1..] { is_due(after, item) }
  prove every other, _ in after.accounts { has_confirmation(after, items[1..], other) }
  prove every other, _ in after.accounts { has_removals(after, items[1..], other) }
}

proof fn after_a_farewell(before: Club, after: Club, items: [Item], member: Name) {
  require not items.is_empty() and items[0] == :farewell(member)
  require is_plan(before, items)
  require is_farewell(before, after, member) and keeps_access(before, after)
  claim is_on_track(before, after, items[1..])

  access.access_is_not_gained(before.accounts, before.present(), after.accounts, after.present())
  prove has_same_access(before, after)
  prove every item in items { item is :farewell(_) }
  prove every name: Name { not before.awaits_handover(name) }
  prove every name: Name { not after.awaits_handover(name) }
  rest_has_the_others(items)
}
