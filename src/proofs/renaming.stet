// What follows from a club's being the same but for a name.
part of club

proof fn renaming_keeps_soundness(before: Club, after: Club, old_name: Name, new_name: Name) {
  require is_renaming(before, after, old_name, new_name)
  claim if before.is_sound() { after.is_sound() }

  if not before.is_sound() { return }
  prove every name, now in after.accounts {
    after.is_tied_only_to_members(now)
      and after.knows_its_needs(now)
      and after.is_live(now, now.successor)
      and after.is_live(now, now.deputy)
  } by {
    spec was = before.accounts[renamed(name, new_name, old_name)]
    ties_are_carried_over(was, now, old_name, new_name)
    prove after.is_tied_only_to_members(now)
    prove after.knows_its_needs(now)
    prove if before.is_tied_to_a_graduate(was) { after.is_tied_to_a_graduate(now) }
  }
}

proof fn ties_are_carried_over(was: Account, now: Account, old_name: Name, new_name: Name) {
  require is_carried_over(was, now, old_name, new_name)
  claim every member: Name {
    if is_tied_to(was, member) { is_tied_to(now, renamed(member, old_name, new_name)) }
  }

  claim every member: Name {
    if is_tied_to(now, member) {
      (member != old_name and is_tied_to(was, member))
        or (member == new_name and is_tied_to(was, old_name))
    }
  }
}

proof fn chains_are_renamed(
  before: Club,
  after: Club,
  old_name: Name,
  new_name: Name,
  people: Set<Name>,
  renamed_people: Set<Name>,
  name: Name,
  depth: Int,
) {
  require before.is_sound(), is_renaming(before, after, old_name, new_name)
  require are_same_people(people, renamed_people, old_name, new_name), before.accounts.has(name)
  claim opens_within(after.accounts, renamed_people, renamed(name, old_name, new_name), depth)
    == opens_within(before.accounts, people, name, depth)
  decreases max(depth, 0)

  spec was = before.accounts[name]
  spec now = after.accounts[renamed(name, old_name, new_name)]
  prove is_carried_over(was, now, old_name, new_name)
  prove not is_tied_to(was, new_name)
  prove is_held(now, renamed_people) == is_held(was, people)
  if depth <= 0 { return }

  prove every at in 0..was.recoveries.size {
    has_its_people(now.recoveries[at], renamed_people) == has_its_people(was.recoveries[at], people)
  }

  prove every at in 0..was.recoveries.size {
    (every need in now.recoveries[at].accounts {
      opens_within(after.accounts, renamed_people, need, depth - 1)
    })
      == (every need in was.recoveries[at].accounts {
        opens_within(before.accounts, people, need, depth - 1)
      })
  } by {
    prove every need in was.recoveries[at].accounts {
      opens_within(after.accounts, renamed_people, renamed(need, old_name, new_name), depth - 1)
        == opens_within(before.accounts, people, need, depth - 1)
    } by {
      chains_are_renamed(before, after, old_name, new_name, people, renamed_people, need, depth - 1)
    }
  }
}
