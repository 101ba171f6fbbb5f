// What follows from a club's being the same but for a name.
part of club

proof fn renaming_keeps_soundness(before: Club, after: Club, old_name: Name, new_name: Name) {
  require is_renaming(before, after, old_name, new_name)
  claim if before.is_sound() { after.is_sound() }

  if not before.is_sound() { return }
  prove every name, now in after.accounts {
    after.is_tied_only_to_members(now)
      and after.knows_its_needs(now)
      and after.is_live(now, now.successor)
      and after.is_live(now, now.deputy)
  } by {
    spec was = before.accounts[renamed(name, new_name, old_name)]
    prove is_carried_over(was, now, old_name, new_name)
    ties_are_carried_over(was, now, old_name, new_name)
    prove after.is_tied_only_to_members(now)
    prove after.knows_its_needs(now)
    prove if before.is_tied_to_a_graduate(was) { after.is_tied_to_a_graduate(now) }
  }
}

proof fn ties_are_carried_over(was: Account, now: Account, old_name: Name, new_name: Name) {
  require is_carried_over(was, now, old_name, new_name)
  claim every member: Name {
    if is_tied_to(was, member) { is_tied_to(now, renamed(member, old_name, new_name)) }
  }

  claim every member: Name {
    if is_tied_to(now, member) {
      (member != old_name and is_tied_to(was, member))
        or (member == new_name and is_tied_to(was, old_name))
    }
  }
}
