// Shows that each item leaves those who are staying with what warnings.stet foresaw.
part of checklist

// Whether the items after the first still lead where all of them did.
spec fn keeps_the_outcome(before: Club, after: Club, items: [Item]) -> Bool {
  every end: Club {
    if leads_to(after, items[1..], end) { leads_to(before, items, end) }
  }
}

proof fn a_confirmation_was_foreseen(
  before: Club,
  after: Club,
  items: [Item],
  user: Name,
  name: Name,
  role: Role,
) {
  require not items.is_empty() and items[0] == :confirm(name, role)
  require before.accounts.get(name) is some(was) and in_role(was, role)?.member == user
  require is_confirmation(before, after, user, name)
  claim keeps_the_outcome(before, after, items)

  rest_has_the_others(items)
  prove every other, was in before.accounts {
    every member: Name {
      will_hold(after.accounts[other], other, items[1..], member)
        == will_hold(was, other, items, member)
    }
  }
}

proof fn a_removal_was_foreseen(
  before: Club,
  after: Club,
  items: [Item],
  members: List<Name>,
  name: Name,
) {
  require not items.is_empty() and items[0] == :remove(members, name)
  require is_plan(before, items) and is_removal(before, after, members, name)
  claim keeps_the_outcome(before, after, items)

  prove every item in items { item is not :confirm(_, _) }
  prove every member in members { before.stands(member, :graduating) }
}

proof fn a_farewell_was_foreseen(before: Club, after: Club, items: [Item], member: Name) {
  require not items.is_empty() and items[0] == :farewell(member)
  require is_plan(before, items) and is_farewell(before, after, member)
  claim keeps_the_outcome(before, after, items)

  prove not before.stands(member, :staying)
}

// In any two clubs that the items lead to, a group of those who are staying opens the same
// accounts.
proof fn outcomes_are_alike(club: Club, items: [Item], foreseen: Club) {
  require leads_to(club, items, foreseen)
  claim every end: Club {
    if leads_to(club, items, end) {
      every name: Name { is_exposed(end, name) == is_exposed(foreseen, name) }
    }
  } by {
    prove every group: Set<Name> {
      every name: Name {
        if are_staying(club, group) {
          has_way_in(end.accounts, group, name) == has_way_in(foreseen.accounts, group, name)
        }
      }
    } by {
      access.access_is_kept(end.accounts, group, foreseen.accounts, group)
      access.access_is_kept(foreseen.accounts, group, end.accounts, group)
    }

    prove every group: Set<Name> {
      every name: Name {
        could_open(end, group, name) == could_open(foreseen, group, name)
      }
    }

    prove every member: Name {
      every name: Name {
        rests_on(end, member, name) == rests_on(foreseen, member, name)
      }
    }
  }
}
